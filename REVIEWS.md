# Reviews

## 2027-01-08, of cf3f4f2

### What was tried

All of it was in the built page, in Chromium.

- **The arithmetic.** 120 generated agencies, each with a random nesting, minimum, calendar, season and choice of year, against a separate model that goes trip by trip. The headline, its shift, the 65 dots, the Year lines, the groups, the ranked list, and the months' boardings and average weekdays all agreed.
- **The season,** with real keys and clicks: the ticket's cases 5 and 6, other odd entries, and years of 359 to 367 dates.
- **About 40 odd pairs of tables:** other separators and line ends, stray quotes, repeats, rows cut short, rival headings, French, far dates, and names that look like formulas or markup.
- **Saved work:** reloads, two tabs, replacing and removing the trips, a full disk, and a file that isn't UTF-8. Nothing was lost without a message.
- **Size.** 1,460,000 trips open in 28 seconds, on each visit too, and then regroup in 2. Half a million bad rows are refused in 5.

### Bugs

**1. A count goes to the wrong trip when the tables pick different date headings.** Nest by Route, with a minimum of 1, and paste:

    date,service date,trip,route          service date,trip,boardings
    2026-10-06,2026-10-05,owl,7           2026-10-05,owl,10
    2026-10-07,2026-10-06,owl,8           2026-10-06,owl,50

- *Right:* route 7 has 10 counted, route 8 has 50, and the annual figure is 7,500. Both tables have "service date", and by it each count names just one trip. The owner called the same thing a fault for the trip's heading, and README.md's limits of matching don't include this. Refusing the tables would also do.
- *Seen:* route 7 has route 8's 50 and is "All counted", route 8's count is replaced by an estimate, the 10 is left out, and the figure is 12,500. The only sign is in the folded notes, which say that nothing is read from "service date", and that the trip of 2026-10-05 isn't among those operated. An export with both dates would do this to each trip that starts after midnight.

**2. The first click after typing a season is lost.** On the sample, in a window of 1366 × 768, open Year, type 80 for the season, and without pressing Enter, click the middle of "A whole year".

- *Right:* it's chosen, and the figure is 183,255.
- *Seen:* the page jumps as the button is pressed, "Go by the dates" stays chosen, and the figure is 1,917,855. A second click works. Clicks on "Part of a year", "+ Month", and the tabs Months and Where to count are lost too, also at 1920 × 1080. It happens when the season goes to or from 100, but not from 80 to 90, and not on a phone's screen.

**3. Two different rows for one trip are accepted if one has a blank count.** The trips operated are `2026-10-05,1,7`, and the counts, under `date,trip,boardings,dir`, are `2026-10-05,1,,N` and `2026-10-05,1,10,S`.

- *Right:* they're refused. README.md says that "two rows for one trip that differ in any column" stop both tables.
- *Seen:* they're used, and the trip is counted at 10, though a note says that it "has a blank count". This is small, and the owner may prefer to change the sentence.

### For the owner to decide

These follow README.md, or look deliberate, but could hurt.

1. **Should one stray trip that ran be warned of, as a canceled one is?** It counts as a whole day. Adding `2026-10-26,owl,Frequent,1 King,,00:30,Operated` to the sample takes the figure from 2,397,320 to 2,303,084, with no warning or note. An export that dates its last night's trips by the clock would do this, and so would a mistyped date.
2. **Should counts that match no trip get a warning, and not just a folded note?** With route 1's trips written as `01-0612` in the sample's counts and `1-0612` in its trips, 413 of 915 counts are left out, and the figure is 2,672,336, up 11%.
3. **Should an unread column get one too?** With the sample's "status" renamed "remark", its 99 canceled trips get riders, and the figure is 2,438,237. A yes-or-no column headed "operated" isn't read either.
4. **Should "id" come before "voyage"?** If both tables number their rows under "id" and name their trips under "voyage", they're matched by row number, and counts go to the wrong routes. Renaming "voyage" to "trip" avoids that.
5. **Should a row that's cut short be noted?** A last row of just `2026-10-05,2`, under `date,trip,route,status`, is a trip that ran on "No route", and gets an estimate with no note.
6. **Should a whole year be adjusted for the season?** This is README.md's open question. At 80, with 10 boardings a day, 359 dates give 2,920, 360 give 3,600, and 367 give 2,920 again. The first two are warned of, and the headline says which are adjusted.
