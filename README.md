# Ridership from sampled trips

Only some of a transit agency's buses carry passenger counters. This page expands their counts into an annual figure, and shows how much was counted, how much was estimated, and where extra counts would help most. It has no server, and keeps your trips in your browser.

It's written in Stet, whose pages are experimental, and it has only been tried in Chromium.

## Its words

- A **trip** is one run of a bus on one date. It was **counted**, **uncounted** or **canceled**, and its **boardings** are the riders who got on.
- A **kind of day** is the schedule that a date ran, which is Weekday, Saturday or Sunday/holiday.
- A **nesting** is the order of the **levels** that divide the trips, chosen from Service type, Route, Day, Period and Month. The **outline** shows the result as a tree. A **group** is at its bottom, and the lines above it are its **ancestors**, up to "Whole system".
- The **minimum** is how many counted trips it takes to trust an average.
- A group's **estimate** is the boardings on its uncounted trips. A group that meets the minimum uses its **own average**. Any other **climbs** through its ancestors, and **borrows** the average of the first that meets it, which is its **lender**.
- The **calendar** says how many days a year run each kind of day. A **Year line** scales one kind of day's boardings up to those days, and the **annual figure** is the sum of the three lines.
- The **season** is a percentage that adjusts the Year lines, for dates that are busier or quieter than usual.
- The **headline** is the annual figure at the top of the page, with its parts. It shows the **shift** from the **baseline**, which is a nesting that you can pin.

## Try it

Run `stet run --watch`, which needs Node 22.15 or later, and open the address that it prints. The page opens on four weeks of a made-up agency, whose true figure is known.

Press "Paste your trips", and paste this under "Trips operated":

```csv
date,trip,service type,route,period,status
2026-10-05,101,Local,7,Midday,
2026-10-05,102,Local,7,Midday,
2026-10-05,103,Local,7,Midday,
2026-10-05,104,Local,7,Midday,Canceled
2026-10-05,201,Local,8,Midday,
2026-10-05,202,Local,8,Midday,
```

Paste this under "Trips counted":

```csv
date,trip,boardings
2026-10-05,101,40
2026-10-05,102,60
2026-10-05,201,20
```

1. Press "Use these trips". The figure is **30,000**, which is the 120 counted boardings times 250 weekdays. The page warns that three counts are too few to estimate from, and that you have no weekend.
2. Set the minimum, "Counts a group needs", to 2. Route 7 gives its uncounted trip its own average of 50. Route 8 has just one count, so it borrows Local's average of 40. That makes 210 boardings, and the figure is **52,500**.
3. Open "Where to count". One more count on route 8 would replace **10,000** borrowed boardings a year.
4. Remove Route from the nesting. Both uncounted trips now get 40, so the figure is **50,000**, a shift of **−2,500 (−4.8%)**.

You can also drag the levels, or pick a nesting from the chart. Select a group under **Outline** to see its climb, its sum and the counts behind its average. **Compare** lists the chart's nestings, **Year** has the calendar and the season, and **Months** gives each route's boardings by month. The outline, the ranked list under **Where to count**, and the months can be downloaded.

## What's proved, and what's only tested

Each subject below says which of its rules are proved. All the rest is only tested, including the baseline's shift and everything that's drawn.

**Proved** rules hold for any trips and settings, whenever the calculation finishes. The names in parentheses are the files in site/src that have the claims. The proofs begin once your tables have been read, so they don't show that the right columns were picked. They don't reach the screen either. That the page uses your settings, and shows each answer in the right place, is only tested.

**Only tested** rules are tried on examples and generated tables, and by page tests, mostly of a small town that was worked out by hand. A slow model, which goes trip by trip, also checks the Year lines, the ranked list's years, the chart's nestings and the months.

Two things are checked as the page runs: that no sum overflows, and that each group in the ranked list needs at least one count. A failure of either stops the calculation, and gives no figure.

## The rules

### Groups and their estimates

Proved:

- Every operated trip belongs to exactly one group. Two trips share one just when they agree at each level. A trip's month is that of its date, whatever its start time. (expansion, scopes, trips)
- Counted boardings are never replaced by estimates. Each group keeps exactly those counted on its trips. Its estimate is for its uncounted trips alone, and is never negative. (expansion)
- A group with enough counts uses its own average. A group borrows just when it has uncounted trips, has too few counts, and has an ancestor with enough. It takes the average of all the counted trips under the nearest such ancestor. An estimate is the uncounted trips at that average, to the nearest boarding. (expansion)
- A borrower names its lender in full, as in "Borrows from Local › 7 Harbour", and no other group is said to borrow. Its row in a download ends with the same words, and its climb marks the same ancestor. (nesting, outline, exports, climb)
- The headline has each counted boarding, estimate and trip once, under the right label. If even the whole system has too few counts, nothing is estimated, and it reports every uncounted trip as left out. Otherwise it leaves out none. (study)

Only tested:

- The minimum is at least 1, and starts at 5. The nesting starts as Service type › Route › Day › Period. No nesting repeats a level, which the proof of names supposes.
- The outline's higher lines add up their groups, and none is scaled. The downloads of the outline and the ranked list have each of their groups once, with its figures.
- Routes go in order of number, so 9 is before 12. Names that tie, such as 07 and 7, go by their characters, so that the order of the pasted rows moves no boarding. Months are named like "Jul 2026", and go in order of time.
- No two lines have the same full name. A name that has a ›, begins with “ or is "Whole system" is quoted there and in the Months table, as in Local › “Downtown › Airport”. One that's too long for the climb is cut short, and the side panel's heading has it in full.
- The chart and Compare have the 65 nestings of the four levels other than Month. While yours has Month, each has it at that depth, or last if it's too short. So they always include yours, but perhaps not the baseline.

### The annual figure

Proved:

- Before they're scaled, the Year lines add up to the headline's boardings. A counted boarding goes to its trip's kind of day. An estimate is shared among the kinds of day by their uncounted trips, each share is less than one boarding from exact, and a kind with no such trips gets nothing. (year, shares)
- Unless the trips are a whole year, each line is divided by its dates in the data, multiplied by its days in the calendar and by the season, and rounded once, with a half going up. That can come to less than was counted. No line has boardings but no dates. (year, study)

Only tested:

- The calendar starts at 250 weekdays, 52 Saturdays and 63 Sundays and holidays, and each takes 0 to 366. While it's in use, Year warns if they don't come to 365 or 366.
- The page warns if the calendar runs a kind of day that your trips don't cover, or scales down trips that lie within one year.
- Every annual figure follows the calendar, the season and your choice about a whole year. That includes the baseline, the chart, Compare, the ranked list, the routes' years, the downloads and the sample's true figure. The headline says whether it's scaled.
- One trip that ran on a mistyped date, or was dated by the clock after the last midnight, makes a whole day. That lowers the average day, with no warning.
- Nesting by Month doesn't fill in months that aren't in the data. A year that's scaled from October is a year of Octobers, until you set the season.

### A whole year

Proved:

- Under Year, "A whole year" always takes the trips as one, and "Part of a year" never does. "Go by the dates" does just when they ran on at least 240 dates, spanning 360 to 366 days, with at most a week from one to the next. (coverage)
- A whole year is neither scaled nor adjusted for the season. Its figure is each counted boarding and each estimate once, so it's never below what was counted. (year, study)

Only tested:

- The choice starts at "Go by the dates".
- The page warns if a whole year lists fewer than 365 days, since the others add nothing, or if the dates on which trips ran span more than 366. Those warnings, and the one about scaling down, point to the choice.
- A whole year's lines show a season of 100%, and the page says why beside the field. Your percentage is kept, and applies if you choose "Part of a year".

### The season

Proved:

- A season of 100 changes nothing. At any percentage, every line is adjusted by the one that's worked out for the headline. (study)

Only tested:

- "Season adjustment" starts at 100, and takes a whole percentage from 50 to 200. Anything else is refused with "Enter from 50 to 200 percent.", and stays in the field to be mended.
- The Year table has a column for it. The headline mentions it only when the figure is adjusted, as in "Adjusted to 80% for the season."
- The page warns if it takes a Year line below its boardings in the data, for trips that lie within one year.

### Canceled trips

Proved:

- Canceled trips add nothing. Adding or removing them changes no group's boardings, estimate or lender, none of the headline's counted, own and borrowed boardings, and no kind of day's boardings. (cancellations)
- They can change the annual figure only by adding a wholly canceled date, which lists a trip but ran none. That's a day with no riders, so it can lower the figure, but never raises it. (cancellations)
- Each such date is found once, earliest first, and no other date is. (study)

Only tested:

- Whenever the figure is scaled, the page warns of those dates, says how many there are, and names the earliest three.
- They don't help the dates to pass as a year. So for the exact figure of a year with a strike of a week or more, choose "A whole year".
- Canceled trips move no boarding between months or routes, and a canceled row's spelling regroups no other trip.

### Where to count

Proved:

- The list has each borrowing group once, with the fewest extra counts that would end its borrowing. Its "Boardings borrowed" aren't scaled, and add up to the headline's. (priorities)
- "Borrowed a year" takes the group's share of each Year line, scales and adjusts it as that line is, rounds it to the nearest boarding, and adds the three up. For a whole year, that's just its estimate. (group_year, priorities)
- No group is above one that borrows more in a year, either in all or per extra count, as you choose. Ratios are compared exactly, and "Replaced per count" is rounded to the nearest boarding. (priorities)
- A plan takes groups from the top of the list, and adds up their counts and what they borrow in a year. The plan that takes them all replaces all of it. (priorities)

Only tested:

- Groups that tie stay in the order of their first rows in the trips operated.

### Months

The table has a row for the whole system and one for each route, whatever the nesting. It shows boardings, or an average weekday, Saturday or Sunday. Only its last column of boardings, "A year", is scaled or adjusted.

Proved:

- Each row's months add up to its total, each column's routes to the system's figure, and the system's total to the headline's. The bars' three parts add up to the headline's three. (reconciliation)
- A route's month never has fewer boardings than were counted on it, and has just those if it has no uncounted trips. A group's whole estimate goes to its own uncounted trips, and none of another's does. (reconciliation, portions)
- "A year" shares each Year line among the routes, by their boardings on that kind of day, with the running total rounded down. The routes add up exactly to the annual figure. (route_year, reconciliation)
- An average is its boardings over the whole system's dates of that kind in the column, wholly canceled ones included, to the nearest boarding. A figure is missing just where no such trip is listed. (report)
- The rows for "Download details" have each trip once. They add up exactly to the headline's counted, own and borrowed boardings, and to each Year line's boardings. (details, reconciliation)
- If a trip is estimated from an average that has another month's count, one of the two warnings about months below is due. (warnings)

Only tested:

- An estimate is shared by its uncounted trips. They're taken by kind of day, then month, then route, and the running total is rounded down.
- Each month that lists a trip has a column, in order, and routes go in the outline's order. A missing figure is a dash, and trips that were all canceled give 0. Each average takes the kind of day that it names, but the bars and the headings' dates are for all kinds. The table scrolls under its headings and routes, and has 200 rows to a page.
- While Month isn't in the nesting, the tab warns that months share their averages, if trips ran in several months and some group has an estimate, even of 0. It does the same for routes and Route.
- While Month is in the nesting, it warns if any group borrows, even 0, from an ancestor whose trips ran in several months. It gives those groups' estimates, added up and unscaled, and unless Month is first, says to move it up.
- "Download table" has the table as shown, with all its rows, blanks for dashes, and headings such as "Jul 2026 (31 dates)". "Download details" has a row for each month, route and kind of day that lists a trip, in that order. Its "Days" is the average's divisor.

### Columns

| Table | Needs | May have |
|-|-|-|
| Trips operated | date, trip, route | service type, period or start time, day type, status or canceled |
| Trips counted | date, trip, boardings | |

Only tested:

- The other English and French headings in site/src/columns.stet work too. Any column that isn't read gets a note. The counts' own route and status aren't read or checked.
- Headings ignore case, accents and punctuation. So "% boardings" is refused beside "boardings", but alone or beside "count", it's read as the counts.
- Known headings for one thing that's read from a table are rivals, even if their cells agree. If just one is route, service type, period, start time, day type, status or boardings, as the dialog asks, it's read. Otherwise the tables are refused, with those headings named, until you rename or remove all but one. So two dates are always refused, and so are two yes-or-no columns such as "canceled". A period and a start time aren't rivals, and nor are a status and "canceled".
- The trip's column has its own rule. Each table picks the first that it has of trip, trip id, trip number, trip no, id and voyage. If one also has the other's pick, both use that. Otherwise the two picks are taken to hold the same names, and a heading that neither picks is never used.
- The trip's heading has to tell a date's trips apart, so under "trip number", two trips with one number are refused even if their ids differ. It's also taken to mean the same in both tables. If one names its trips under "id", and the other numbers its rows under it, rename one.
- The order of the columns, apart from the trip's, changes no figure.

### Rows

Proved:

- Once the rows are read, a count goes to the trip with the same date and name, unless that was canceled. No trip is there twice, and no date has two kinds of day. (matching, reading)

Only tested:

- Good tables are accepted, and no row is lost. There has to be a trip, but there needn't be a count.
- Dates have the year first. Trip names must match exactly, so `a1` isn't `A1`, and `007` isn't `7`. Extra spaces and invisible characters are dropped from every cell.
- A blank route, service type or period makes a group of its own, such as "No route", which a cell with those words joins. Names that differ only in case or accents are one group.
- A trip with no period goes by its start time. Periods begin at 4:00 (Early), 6:00 (AM peak), 9:00 (Midday), 15:00 (PM peak), 18:00 (Evening) and 22:00 (Night). A start from 24:00 to 47:59 is Night too, since it ends its service day.
- A count of 0 is a real count. A row with a blank count is only noted, and isn't compared with its trip's other rows. A repeated row is noted, and used once.
- A count for a trip that's canceled or isn't listed is noted and left out, so it isn't among the counted boardings in any rule above.
- A row that would need a guess stops both tables from being used until it's mended. That includes two rows for one trip that differ in any column, a date with two day types, a trip that's both operated and canceled, and a quote that runs on into a later row.

### Pasting, typing and saving

Only tested:

- A table can be pasted from a spreadsheet or opened as a CSV file, and reads the same either way. Its lines may end in any mix of CR and LF.
- A table of more than 600,000 bytes is too long to edit, so the dialog gives just its number of lines. Text that long replaces what's in its field, whether it's pasted or dragged in, as a file does. A shorter paste goes in at the cursor, and does nothing to a table that's too long to edit.
- Edits that you haven't used stay in the dialog until you discard them, and the browser asks before a reload loses them.
- What you type for the minimum, the days or the season is used or refused when you press Enter or leave the field. If it's refused, the last good value stays in use. If you leave by a click, the page stays still until you let go, so that the click works, and a download has your entry.
- Your settings outlast a reload and a paste. One that an earlier version didn't save has its starting value.
- Saved trips are read again on each visit. If they have a mistake, such as rival columns that an earlier version took, there's no figure until you mend it under "Edit your trips". A table that's too long to edit has to be mended at its source, and pasted or opened again. If they can't be opened at all, the page shows the sample and says so.
- A year of 525,600 trips holds the page up for a few seconds as it opens. It then takes a second or two to add or move Month, or while that's in the nesting, to change the minimum, the calendar or the season. The dialog takes a paste of a million rows in about two seconds. The scripts in test/ try both.

## The code

    stet prove --thorough
    stet test --thorough --scripts    # needs Chromium
    stet release                      # writes the site to site/dist

| In site/src | Has |
|-|-|
| trips, scopes, tallies, census, expansion | the groups and their estimates, in the order to read them |
| rounding | the division that rounds a half up, and sharing by a running total |
| nesting, figures, outline, climb, histogram | the outline and its side panel |
| calendar, coverage, shares, year, study | the annual figure |
| group_year, priorities | the ranked list |
| portions, route_year, report, details | the Months tab |
| warnings | when each warning about the figures is due |
| exports | the downloads |
| cancellations, reconciliation | only proofs, that canceled trips add nothing and that the months add up |
| sheet, columns, spelling, values, operated, counted, matching, reading, sample | the pasted tables |
| choices, workspace, selection, navigation, pressing | the page's state |
| app, views/, axis, wording | what it draws |
| fixtures.tests, reading_helpers.tests, visits.tests, slow_model.tests | the tests' shared trips, tables, page steps and slow model |

Other tests are beside the file that they test. A spec function or the slow model may look like the code that it checks, but never merge them, since one slip would then change both.

The page uses Stet's look, tree_view, sortable, data_table, uploads, icons, tabs, dialog, toasts and tooltips. The outline is a tree_view because data_table groups by only one level. It leaves out panes, which fill a parent of fixed size, since this page scrolls and its side panel moves below the outline on a phone. There's no part for charts, so those are drawn by hand.
