# Reviews

The bugs in these two reviews have since been mended, or made the rule, and the owner has decided their questions. README.md has the rules that hold today.

## 2027-01-08, of cf3f4f2

### What was tried

All of it was in the built page, in Chromium.

- **The arithmetic.** 120 generated agencies, each with a random nesting, minimum, calendar, season and choice of year, against a separate model that goes trip by trip. The headline, its shift, the 65 dots, the Year lines, the groups, the ranked list, and the months' boardings and average weekdays all agreed.
- **The season,** with real keys and clicks: the ticket's cases 5 and 6, other odd entries, and years of 359 to 367 dates.
- **About 40 odd pairs of tables:** other separators and line ends, stray quotes, repeats, rows cut short, rival headings, French, far dates, and names that look like formulas or markup.
- **Saved work:** reloads, two tabs, replacing and removing the trips, a full disk, and a file that isn't UTF-8. Nothing was lost without a message.
- **Size.** 1,460,000 trips open in 28 seconds, on each visit too, and then regroup in 2. Half a million bad rows are refused in 5.

### Bugs

**1. A count goes to the wrong trip when the tables pick different date headings.** Nest by Route, with a minimum of 1, and paste:

    date,service date,trip,route          service date,trip,boardings
    2026-10-06,2026-10-05,owl,7           2026-10-05,owl,10
    2026-10-07,2026-10-06,owl,8           2026-10-06,owl,50

- *Right:* route 7 has 10 counted, route 8 has 50, and the annual figure is 7,500. Both tables have "service date", and by it each count names just one trip. The owner called the same thing a fault for the trip's heading, and README.md's limits of matching don't include this. Refusing the tables would also do.
- *Seen:* route 7 has route 8's 50 and is "All counted", route 8's count is replaced by an estimate, the 10 is left out, and the figure is 12,500. The only sign is in the folded notes, which say that nothing is read from "service date", and that the trip of 2026-10-05 isn't among those operated. An export with both dates would do this to each trip that starts after midnight.

**2. The first click after typing a season is lost.** On the sample, in a window of 1366 × 768, open Year, type 80 for the season, and without pressing Enter, click the middle of "A whole year".

- *Right:* it's chosen, and the figure is 183,255.
- *Seen:* the page jumps as the button is pressed, "Go by the dates" stays chosen, and the figure is 1,917,855. A second click works. Clicks on "Part of a year", "+ Month", and the tabs Months and Where to count are lost too, also at 1920 × 1080. It happens when the season goes to or from 100, but not from 80 to 90, and not on a phone's screen.

**3. Two different rows for one trip are accepted if one has a blank count.** The trips operated are `2026-10-05,1,7`, and the counts, under `date,trip,boardings,dir`, are `2026-10-05,1,,N` and `2026-10-05,1,10,S`.

- *Right:* they're refused. README.md says that "two rows for one trip that differ in any column" stop both tables.
- *Seen:* they're used, and the trip is counted at 10, though a note says that it "has a blank count". This is small, and the owner may prefer to change the sentence.

### For the owner to decide

These follow README.md, or look deliberate, but could hurt.

1. **Should one stray trip that ran be warned of, as a canceled one is?** It counts as a whole day. Adding `2026-10-26,owl,Frequent,1 King,,00:30,Operated` to the sample takes the figure from 2,397,320 to 2,303,084, with no warning or note. An export that dates its last night's trips by the clock would do this, and so would a mistyped date.
2. **Should counts that match no trip get a warning, and not just a folded note?** With route 1's trips written as `01-0612` in the sample's counts and `1-0612` in its trips, 413 of 915 counts are left out, and the figure is 2,672,336, up 11%.
3. **Should an unread column get one too?** With the sample's "status" renamed "remark", its 99 canceled trips get riders, and the figure is 2,438,237. A yes-or-no column headed "operated" isn't read either.
4. **Should "id" come before "voyage"?** If both tables number their rows under "id" and name their trips under "voyage", they're matched by row number, and counts go to the wrong routes. Renaming "voyage" to "trip" avoids that.
5. **Should a row that's cut short be noted?** A last row of just `2026-10-05,2`, under `date,trip,route,status`, is a trip that ran on "No route", and gets an estimate with no note.
6. **Should a whole year be adjusted for the season?** This is README.md's open question. At 80, with 10 boardings a day, 359 dates give 2,920, 360 give 3,600, and 367 give 2,920 again. The first two are warned of, and the headline says which are adjusted.

## 2027-01-08, second review, of ca65bd0

The code is the same as above, so that review's bugs and questions are still open. This one looked where it didn't.

### What was tried

All of it was in the built page, in Chromium, with real clicks and keys.

- **The outline and its side panel.** 450 random steps of selecting, regrouping, changing the minimum and replacing the trips, against a separate model. The outline's lines, the climb, the sums, the loans, the histogram and the outline's download all agreed.
- **The other controls:** dragging levels by mouse and by keyboard, the chart's dots, pinning, sorting Compare, turning pages as a list shrinks, the plan's slider, and odd entries for the minimum and the days.
- **Getting tables in:** the clipboard, dropped files, the same file twice, and a reload straight after using 525,600 trips. About 35 more odd pairs of tables, many with two columns that could mean the same.
- **Many groups.** With 25,650 that borrow, a regrouping takes 4 seconds, and the last plan agrees with the download. 230 routes and 5,152 notes were fine too.
- **How it's shown:** long French names, widths from 320 to 1366, dark mode, printing, and Vancouver's time zone.

### Bugs

**1. Pasting a large year freezes the page for minutes.** Copy a table of tab-separated rows, as a spreadsheet gives them, and press Ctrl+V in "Trips operated". These had twelve trips a route on each date of 2026, like this:

    date        trip  service type  route    day type  start  status
    2026-01-01  1-5   Service 1     Route 1  Weekday   5:00   Operated

- *Right:* the dialog takes it in a few seconds, as it does the same text from a file. Pasting is the way in that SPEC.md names, the dialog says to "copy each table from a spreadsheet", and each of these fits in one. Refusing it at once, and asking for a file, would also do.
- *Seen:* the tab stops answering, with no message, before "Use these trips" can be pressed. The largest was tried three times, and never finished. The large year's script opens files, so it doesn't meet this.

| Trips | From a file | Pasted |
|-|-|-|
| 100,740 | not timed | 8 seconds |
| 525,600 | 0.4 seconds | 46 to 62 seconds |
| 998,640 | 0.7 seconds | still frozen after 7 minutes, and near 12 GB of memory after 3 |

**2. "% boardings" is read as the counts, though there's a column headed "boardings".** Paste:

    date,trip,route          date,trip,% boardings,boardings
    2026-10-05,1,7           2026-10-05,1,25,10
    2026-10-05,2,7           2026-10-05,2,75,30

- *Right:* 40 boardings are counted, and the annual figure is 10,000. "boardings" is the very heading that the dialog asks for. Refusing the tables would also do.
- *Seen:* 100 are counted, and the figure is 25,000. The only sign is a folded note, that nothing is read from "boardings". With the two columns swapped, it's 10,000. It takes whole percentages with no % sign in their cells, so it's rare.

**3. A long name pushes the climb's count off the screen.** In a window of 1366 × 768, nest by Route, with a minimum of 2. List two trips on `95 Sainte-Anne-de-Bellevue / Côte-Vertu` and one on `7`, and count one on each.

- *Right:* the side panel's climb has "1 count, too few" beside that route, inside the panel. It's the reason that the group borrows.
- *Seen:* those words run 70 pixels past the panel, the window's edge cuts them off, and the page scrolls sideways. A phone's page does too. This is small, and no figure is wrong.

### For the owner to decide

1. **Should two columns that could mean the same be refused, or warned of?** One is picked by an order that README.md gives only for the trip, and the other gets a folded note. This goes further than the first review's question 3, since the page knows both headings.
   - "day" beats "service day". Head the sample's day types "service day", and add a "day" column of Monday to Sunday. Thanksgiving becomes a weekday, and the figure goes from 2,397,320 to 2,370,697.
   - "route_name" beats "route_id", so routes 29 and 329, both named Dufferin, are one group, with one average.
   - "status" beats "trip status", so a trip that's "OK" in the first and "Canceled" in the second gets riders.
   - "count" beats "passengers", and of two columns headed "boardings", only the first is read.
2. **Should the counts' own route and status be checked?** A count whose row says route 8 goes to route 7, if that's where its trip is listed. A count of 0 whose row says "Canceled" is an empty bus, and lowers the average. Each has only the folded note that its column isn't read.
3. **Should the minimum and the days a year say what they take?** Entering 0 for the first, or 367 for the second, gets just "This isn't valid." The code has better words for both, such as "Enter from 0 to 366 days.", which the built page never shows. The last good value stays in use.
