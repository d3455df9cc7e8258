# Ridership from sampled trips

Only some of a transit agency's buses carry passenger counters. This page expands their counts into an annual figure, and shows how much of it was counted, how much was estimated from a group's own average, and how much was borrowed from a broader group. It has no server, and keeps your trips in your browser.

It's written in Stet, whose pages are experimental. It has only been tried in Chromium.

## Using it

It opens on four weeks of a made-up agency, whose true figure is known.

1. **Paste your trips**, as two tables from a spreadsheet or two CSV files. Edits that you haven't used yet stay in the dialog until you discard them, and the browser asks before a reload loses them.
2. **Nest them** by service type, route, day, period and month. Drag the levels, remove some, or pick one of the 65 nestings from the chart. The headline shows the shift from a baseline, which you can pin.
3. **Outline** has every group. Select one to see its climb, its sum and the counts behind its average.
4. **Where to count** ranks the groups by the borrowing that extra counts would replace in a year, in all or per count. That list and the outline can be downloaded.
5. **Compare** lists those 65 nestings, and **Year** shows how your dates were scaled, and lets you say whether they're a whole year, or adjust them for the season.
6. **Months** gives each route's boardings by month and for a year, or its average weekday, Saturday or Sunday. The table and its details can be downloaded.

| Table | Needs | May have |
|-|-|-|
| Trips operated | date, trip, route | service type, period or start time, day type, status or canceled |
| Trips counted | date, trip, boardings | |

Other usual headings work too, in English or French, but two for one thing may be refused, as told below. Dates have the year first.

## The rules, and what's proved

These rules are proved for any trips, nesting, minimum, calendar, season adjustment and choice of year, whenever the calculation finishes. The names in parentheses are files in site/src.

**The proofs begin once your tables have been read.** They don't show that the right columns were picked. A count that matches no trip that ran is left out, with a note, and isn't among the "counted boardings" below.

### The brief's rules

- **Counted boardings are never replaced by estimates.** Each group keeps exactly the boardings counted on its trips, and together the groups have each counted boarding once. An estimate is for the uncounted trips alone, and is never negative. (expansion)
- **Canceled trips add nothing.** Adding or removing them changes no group's boardings, estimate or lender, none of the headline's counted, own and borrowed boardings, and no kind of day's boardings. They can change the annual figure only by adding a date on which nothing ran. That can lower the figure, but never raises it. (cancellations)
- **A group borrows only from its nearest sufficiently sampled ancestor.** It borrows just when it has uncounted trips, has too few counts, and has such an ancestor. Its estimate is its uncounted trips at that ancestor's average, to the nearest boarding. A group with enough counts uses its own average. (expansion)
- **It names that ancestor.** The name is given in full, as in "Borrows from Local › 7 Harbour" or "Borrows from Whole system", and no other group is said to borrow. A group's row in the outline's or the ranked list's download ends with the same words, and its climb marks the same ancestor. (nesting, outline, exports, climb)
- **Every operated trip belongs to exactly one bottom-level group.** Two trips share one just when they agree at each level of the nesting. (expansion, scopes)

### From the groups to the annual figure

- **The headline** has each counted boarding, each group's estimate and each trip once, under the right label. If the whole system has too few counts, it reports every uncounted trip as left out. Otherwise it leaves out none. (study)
- **The Year lines,** one for each kind of day, add up to those same boardings before they're scaled. A counted boarding goes to its trip's kind of day. A group's estimate is shared among the kinds of day by their uncounted trips. Each share is less than one boarding from exact, and a kind with no such trips gets nothing. (year, shares)
- **The annual figure** is the sum of the scaled lines. Unless the trips are a whole year, each line is divided by its dates in the data, multiplied by its days in the calendar and by the season's percentage, and rounded once, with a half going up. That can come to less than was counted. No line has boardings but no dates. (year, study)
- **A season adjustment of 100 changes nothing.** At any percentage, every line is adjusted by the one that's worked out for the headline. (study)
- **A whole year isn't scaled or adjusted.** Its figure is each counted boarding and each estimate once, so it's never below what was counted. The trips always count as a whole year under "A whole year", and never under "Part of a year". Under "Go by the dates", the limits given below decide. (year, study)
- **A wholly canceled date** is one that lists a trip and ran none. Each is found once for the warning, earliest first, and no other date is. (study)

### Routes and months

- **The rows for "Download details" add up** exactly to the headline's counted, own and borrowed boardings, and to each Year line's boardings. Each trip is in just one row. (reconciliation, report)
- **The table of boardings adds up.** Each row's months come to its total, each column's routes to the system's figure, and the system's total is the headline's. The bars' three parts come to the headline's three. (reconciliation)
- **The routes' "A year" figures add up** exactly to the annual figure. Each is the sum of its shares of the Year lines, by its boardings on that kind of day, with the running total rounded down. (reconciliation, report)
- **A route's month never has fewer boardings than were counted on it,** and has just those if it has no uncounted trips. (reconciliation)
- **A group's whole estimate goes to its own uncounted trips,** and none of another's does. How it's split among their months and routes is only tested. (portions)
- **Months never share an average without a warning.** If an uncounted trip is estimated from an average that has another month's count, then one of the Months tab's two warnings about months is due. That there's none when it isn't needed, and the boardings that it gives, are only tested. (report)
- **An average** is its boardings over the whole system's dates of that kind in the column, to the nearest boarding. The table lacks a figure just where no such trip is listed. (report)
- **A trip's month is that of its date.** No trip can be made with another. (trips)

### The ranked list and the pasted tables

- **The ranked list** has each borrowing group once, with the fewest extra counts that would end its borrowing. No group is above one that would replace more in a year, in all or per count, and ratios are compared exactly. Its "Boardings borrowed" add up to the headline's. (priorities)
- **What a group borrows in a year** is the sum of its estimate's shares, each scaled and adjusted as its Year line is, to the nearest boarding. Where nothing is scaled, that's just its estimate. (priorities, year)
- **A plan's totals** are those of the groups that it takes from the top of the list. The plan that takes them all replaces exactly what they borrow in a year. (priorities)
- **Once the rows are read,** a count goes to the trip that was read with the same date and name, unless that was canceled. No trip is there twice, and no date has two kinds of day. (matching, reading)

### Where the proofs stop

The proofs don't reach the screen. That the page runs these calculations with the settings that you chose, and shows their answers in the right places, is only tested.

| Only tested | By |
|-|-|
| Reading the pasted text into rows, and that none is lost | Examples, and generated tables with stray quotes, near repeats and odd spaces |
| Which column each heading stands for | Examples, and generated mixes of headings, for the trip's column in pairs of tables |
| That rival columns are refused, and that the order of the columns, apart from the trip's, changes no figure | Those mixes, in several orders |
| That a table gives the same figures whether it's pasted or opened | Page tests of each kind of line end, in long tables and short |
| That a canceled row's spelling regroups no other trip | Generated tables |
| That good tables are accepted, and that all their rows go to be matched | Examples |
| Adding groups up into the outline's higher lines | Generated trips |
| That the outline's and the ranked list's downloads have each group once, with its figures, and survive being written as CSV | Reading back both files, for generated trips |
| That no two lines of the outline have the same full name | Pairs of awkward names |
| That no nesting repeats a level, which the proof of names supposes | All 326 |
| That the 65 nestings have yours, and Month at its depth | All 326 |
| The figures in Compare and the chart | A slow model, on all 65 nestings of a small town, with Month at each depth and without it |
| The baseline's figure, and the shift from it | Page tests |
| How an estimate is split among months and routes, and that canceled trips don't change that | A slow model that goes trip by trip, in portions.tests, for generated trips |
| That the warning about borrowing across months is given only when it's needed, and its boardings | That model, and page tests |
| The order of the months, routes and details, that each lists a trip, and which kind of day an average takes | That model, and examples |
| The months' names, the table's headings, and its two downloads | Examples, read back from the page |
| The order of groups that tie, and the sample's true figure | Examples |
| Reading and refusing what's typed for the season | Page tests |
| That the first click after typing works | Page tests of each field and each kind of control, by mouse and by finger |
| The warnings, saving, drafts, and all that's drawn | Page tests, mostly of that town, which was worked out by hand |

A slow model, in study.tests, also works out the Year lines, the annual figure and what each group borrows in a year, for generated trips, calendars, seasons and choices. Each limit of a whole year is tested from both sides. A script opens 525,600 trips in the built page, which holds it up for a few seconds, reads back their months, and adjusts them for the season. With that many, it takes a second or two to add or move Month, or while it's in the nesting, to change the minimum, the calendar or the season. Another script pastes a million rows into each table by Ctrl+V, and times that against a file. The dialog takes them in about two seconds, of which one is the browser's reading of the clipboard.

**Checked as it runs:** that no sum overflows, and that each group in the ranked list needs at least one count. A failure of either stops the calculation, and gives no figure.

## Where the brief is silent

- **Enough** is five counted trips, until you change it. An ancestor's average is that of all its counted trips.
- **What you type for the minimum, the days or the season** is used or refused when you press Enter or leave the field. If you leave it by a click, the page stays still until you let go, so that the click works. A download has your entry.
- **If even the whole system has too few counts,** nothing is estimated, and the page says how many trips that leaves out.
- **Where a table has several columns for one thing that's read from it,** the one that's headed as the dialog asks is read, and the others are noted. The dialog asks for route, service type, period, start time, day type, status and boardings. If none is headed so, or two are, the tables are refused, with those headings named, until you rename or remove all but one. Several date columns are always refused in that way. The trip's column has its own rule, below. This has limits:
  - Headings ignore case, accents and punctuation, so "% boardings" is "boardings". Beside "boardings" it's refused, but alone or beside "count", it's read as the counts.
  - Only the headings that the page knows are rivals, which are listed in site/src/sheet.stet. "clock date" is just noted. The cells aren't compared, so two columns that agree are refused too.
  - The counts are read only for their date, trip and boardings, so they may have any number of columns for a route.
  - A period and a start time are two things, and so are a status and a yes-or-no column such as "canceled". The dialog doesn't ask for that last one, so two of them are always refused.
- **Each table picks its trip column,** which is the first that it has of trip, trip id, trip number, trip no, id and voyage. Where they pick different headings, and one also has the heading that the other picked, both use that one. The columns that aren't read are noted. This has limits:
  - Trip names must match exactly, so `a1` isn't `A1`, and `007` isn't `7`.
  - If neither table has the other's pick, the two picks are taken to hold the same names. A heading that neither picks is never used, even if both have it.
  - A heading is taken to mean the same in both tables. If one names its trips under "id", and the other numbers its rows under it, rename one of them.
  - The heading that's used has to tell a date's trips apart. If it's "trip number", two trips with one number are refused, even if their ids differ.
- **A count for a canceled trip** is left out, and so is one for a trip that isn't listed. Each is noted, as are repeated rows, blank counts and columns that weren't read. A count of 0 is a real count.
- **A row with a blank count** is only noted, and isn't compared with other rows for its trip.
- **The counts' own route and status aren't checked.** A count goes to the trip with its date and name, and the trips operated give that trip's route and say whether it ran.
- **A row that would need a guess** stops both tables from being used until it's mended. That includes two rows for one trip that differ in any column (unless one has a blank count), a date that's given two day types, a trip that's marked both operated and canceled, and a quote that runs on into a later row.
- **A table of more than 600,000 bytes is too long to edit** in the dialog, which gives just its number of lines. A paste that long replaces what's in its field, as a file does, and so does text that's dragged in. A shorter paste goes in at the cursor, and does nothing to a table that's too long to edit. Lines may end in any mix of CR and LF, so a table reads the same whether it's pasted or opened.
- **Saved trips are read again on each visit.** If they have a mistake, such as rival columns that an earlier version took, there's no figure until it's mended. Their text is kept under "Edit your trips". A table that's too long to edit there has to be mended where it came from, and pasted or opened again. If they can't be opened, the page shows the sample and says so.
- **A blank route, service type or period** makes a group of its own, such as "No route", which a cell that has those words joins. Names that differ only in case or accents are one group. Extra spaces and invisible characters are dropped from every cell.
- **The annual figure** is each schedule's average day times 250 weekdays, 52 Saturdays and 63 Sundays and holidays, which you can change, unless the trips are a whole year. The page warns if the calendar scales down trips that lie within one year. It's then adjusted for the season, if you ask. The outline isn't scaled.
- **You say whether the trips are a whole year,** under Year. The choice is kept with the calendar. Every annual figure follows it, including the baseline, the chart, Compare and the sample's true figure, and the headline says whether its figure is scaled. The warnings about a short, long or scaled-down year point to it.
  - **Go by the dates** is the default, also for choices that were saved without one. The trips are a whole year if they ran on at least 240 dates, spanning 360 to 366 days, with at most a week from one to the next.
  - **A whole year** scales nothing, whatever the dates.
  - **Part of a year** always scales by the calendar.
- **A whole year gets a warning** if it lists fewer than 365 days, since the others add nothing, or if the dates on which trips ran span more than 366.
- **A stray trip that ran makes a whole day.** One trip on a mistyped date, or dated by the clock after the last midnight, adds that date to the data and lowers the average day, with no warning.
- **A date whose trips were all canceled** is a day with no riders, so it lowers the average day. Whenever the figure is scaled, the page warns of such dates, says how many there are, and names the earliest three. They don't help the dates to pass as a year, so for the exact figure of a year with a strike of a week or more, choose "A whole year".
- **The ranked list goes by what each group borrows in a year.** Its estimate is shared among the kinds of day as in the Year lines, each share is scaled and adjusted as its line is, to the nearest boarding, and they're added up. Both orders, "Replaced per count" and the plan's totals go by that figure, "Borrowed a year". "Boardings borrowed" isn't scaled, and adds up to the headline's. Groups that tie stay in the order of their first rows in the trips operated.
- **A name that could be misread** is quoted within a group's full name, as in Local › “Downtown › Airport”. That's one that has a ›, begins with “ or is "Whole system".
- **A name that's too long for the climb** is cut short there, so that its count stays in the side panel. The panel's heading has it in full.
- **A start time's period** begins at 4:00 (Early), 6:00 (AM peak), 9:00 (Midday), 15:00 (PM peak), 18:00 (Evening) or 22:00 (Night). A start from 24:00 to 47:59, such as 28:30, is Night too, since it ends its service day.

## Months

- **Month is a fifth level,** which isn't in the default nesting. A trip's month is that of its date, whatever its start time. Months are named like "Jul 2026", and go in order of time.
- **The chart and Compare keep to 65 nestings,** which are all those of the other four levels. While Month is in yours, each has Month put in at that depth, or last if it's too short. The baseline stays as pinned, so it may not be among them.
- **The Months tab** has a row for the whole system and one for each route, whatever the nesting. Each month that lists a trip has a column, even if all its trips were canceled. A dash means that no such trip is listed, and trips that were all canceled give 0. The table scrolls under its headings and its routes, and a page of it has 200 rows.
- **A counted boarding** goes to its own trip's month and route. **A group's estimate** is shared by its uncounted trips. They're taken by kind of day, then month, then route, and the running total is rounded down. Months are never scaled.
- **Routes go in the outline's order,** so 9 is before 12. Names that tie there, such as 07 and 7, go by their characters, both here and in the outline, so that the order of the pasted rows moves no boarding. A name that could be misread is quoted in the table, as it is in a full name.
- **"A year"** shares each Year line's annual figure among the routes, by their boardings on that kind of day, again rounding the running total down.
- **An average day** is that kind of day's boardings divided by the whole system's dates of that kind in the column, wholly canceled ones included, to the nearest boarding. The bars, and the dates in each heading, are for all kinds of day whichever is shown.
- **The tab warns that months share their averages** if trips ran in several months, some group has an estimate, even of 0, and Month isn't in the nesting. It does the same for routes and Route.
- **While Month is in the nesting, it warns of borrowing across months** if any group borrows, even 0, from an ancestor whose trips ran in more than one month. A month whose trips were all canceled isn't one of those. The warning gives those groups' estimates, added up and unscaled, and unless Month is first, says to move it up.
- **"Download table"** has the table as shown, with all its rows, blanks for dashes, and headings such as "Jul 2026 (31 dates)". **"Download details"** has a row for each month, route and kind of day that lists a trip, in that order. Its "Days" is the average's divisor.
- **Nesting by Month doesn't fill in the months that aren't in the data.** A year that's scaled from October is a year of Octobers, until you set the season adjustment.
- **Months change none of these:** the limits of matching, the warning about days that your trips don't cover, and that the choice under Year outlasts a paste.

## The season

- **"Season adjustment",** under Year, is a whole percentage from 50 to 200. It starts at 100, also for choices that were saved without it. It's kept with the calendar, so it outlasts a reload and a paste.
- **Anything else is refused** with "Enter from 50 to 200 percent.", and stays in the field to be mended. The last good value stays in use.
- **Each Year line is multiplied by it,** and rounded just once, at the end, to the nearest boarding, with a half going up. So is each kind of day's share in "Borrowed a year" and in the sample's true figure. The Year table has a column for the step.
- **Every annual figure follows it:** the headline, the baseline, the chart, Compare, the sample's true figure, the routes' "A year", "Borrowed a year", the plans and the downloads. The outline, "Boardings borrowed", and the months' boardings and averages don't.
- **The headline says when its figure is adjusted,** as in "Adjusted to 80% for the season." Otherwise it says nothing of the season.
- **A whole year isn't adjusted,** since it has every season. Its lines show 100%, and the page says why beside the field. Your percentage is kept for trips that are scaled, so to adjust such trips, choose "Part of a year".
- **The page warns if the adjustment takes a Year line below its boardings in the data,** for trips that lie within one year, as it does when the calendar scales them down.

## The code

    stet run --watch                  # serves the page
    stet prove --thorough
    stet test --thorough --scripts    # needs Node 22.15 or later, and Chromium
    stet release                      # writes the site to site/dist

| In site/src | Has |
|-|-|
| trips, scopes, tallies, census, expansion | the rules, in the order to read them |
| cancellations, reconciliation | only proofs, that canceled trips add nothing and that the months add up |
| nesting, figures, shares, year, study, outline, priorities, climb, histogram, portions, report, exports | what's worked out from them |
| sheet, values, operated, counted, matching, reading, sample | the pasted tables |
| choices, workspace, selection, navigation, pressing | the page's state |
| app, views/, axis, wording | what it draws |

The page uses Stet's look, tree_view, sortable, data_table, uploads, icons, tabs, dialog, toasts and tooltips. The outline is a tree_view because data_table groups by only one level. It leaves out panes, which fill a parent of fixed size, since this page scrolls and its side panel moves below the outline on a phone. There's no part for charts, so those are drawn by hand.
