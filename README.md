# Ridership from sampled trips

Only some of a transit agency's buses carry passenger counters. This page expands their counts into an annual figure, and shows how much of it was counted, how much was estimated from a group's own average, and how much was borrowed from a broader group. It has no server, and keeps your trips in your browser.

It's written in Stet, whose pages are experimental. It has only been tried in Chromium.

## Using it

It opens on four weeks of a made-up agency, whose true figure is known.

1. **Paste your trips**, as two tables from a spreadsheet or two CSV files.
2. **Nest them** by service type, route, day and period. Drag the levels, remove some, or pick one of the 65 nestings from the chart. The headline shows the shift from a baseline, which you can pin.
3. **Outline** has every group. Select one to see its climb, its sum and the counts behind its average.
4. **Where to count** ranks the groups by the borrowing that extra counts would replace, in all or per count. That list and the outline can be downloaded.
5. **Compare** lists every nesting, and **Year** shows how your dates were scaled.

| Table | Needs | May have |
|-|-|-|
| Trips operated | date, trip, route | service type, period or start time, day type, status or canceled |
| Trips counted | date, trip, boardings | |

Other usual headings work too, in English or French. Dates have the year first.

## The rules, and what's proved

These are proved for any trips, nesting and minimum, whenever the calculation returns. The claims are in site/src/expansion.stet.

- **Counted boardings are never replaced by estimates.** Each group keeps exactly the boardings counted on its trips, and together the groups have each counted boarding once. An estimate is for the uncounted trips alone, and is never negative.
- **Canceled trips add nothing.** Estimates depend only on counted trips, their boardings and uncounted trips, and removing the canceled trips changes none of those.
- **A group borrows only from its nearest sufficiently sampled ancestor, and names it.** It borrows just when it has uncounted trips, has too few counts, and has such an ancestor. It records that ancestor, and its estimate is its uncounted trips at that ancestor's average, to the nearest boarding. A group with enough counts uses its own average.
- **Every operated trip belongs to exactly one bottom-level group.**

It's also proved that a count goes to the trip with its date and name, unless that was canceled. And the ranked list has each borrowing group once, with the fewest extra counts that would end its borrowing.

**Only tested:** reading the pasted text, adding groups up into the outline and the headline, scaling to a year, what the ranked list is ordered by, the downloads, saving, and all that's drawn, including the words of a lender's name. Totals are compared with a slow model on generated trips, and page tests read back the figures for a small town that was worked out by hand. A script opens 525,600 trips in the built page, which holds it up for a few seconds.

## Where the brief is silent

These are the choices to check.

- **Enough** is five counted trips, until you change it. An ancestor's average is that of all its counted trips.
- **If even the whole system has too few counts,** nothing is estimated, and the page says how many trips that leaves out.
- **A count for a canceled trip** is left out, and so is one for a trip that isn't listed. Each is noted, as are repeated rows, blank counts and columns that weren't read. A count of 0 is a real count.
- **A row that would need a guess** stops both tables from being used until it's mended. That includes two different counts for one trip, and a date that's given two day types.
- **A blank route, service type or period** makes a group of its own. Names that differ only in case or accents are one group.
- **The annual figure** is each schedule's average day times 250 weekdays, 52 Saturdays and 63 Sundays and holidays, which you can change. Seasons aren't adjusted for. The outline and the ranked list aren't scaled.
- **A whole year isn't scaled.** That's at least 240 dates, spanning 360 to 366 days, with at most a week from one to the next.
- **A date whose trips were all canceled** is a day with no riders, so it lowers the average day.
- **A start time's period** begins at 4:00 (Early), 6:00 (AM peak), 9:00 (Midday), 15:00 (PM peak), 18:00 (Evening) or 22:00 (Night).

## The code

    stet run --watch                  # serves the page
    stet prove --thorough
    stet test --thorough --scripts    # needs Node 22.15 or later, and Chromium
    stet release                      # writes the site to site/dist

| In site/src | Has |
|-|-|
| trips, scopes, tallies, census, expansion | the rules, in the order to read them |
| nesting, figures, year, study, outline, priorities, climb, histogram, exports | what's worked out from them |
| sheet, values, operated, counted, matching, reading, sample | the pasted tables |
| choices, workspace, selection, navigation | the page's state |
| app, views/, axis, wording | what it draws |

The page uses Stet's look, tree_view, sortable, data_table, uploads, icons, tabs, dialog, toasts and tooltips. The outline is a tree_view because data_table groups by only one level. It leaves out panes, which fill a parent of fixed size, since this page scrolls and its side panel moves below the outline on a phone. There's no part for charts, so those are drawn by hand.
