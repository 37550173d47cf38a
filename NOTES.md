# Notes

## Open questions
- **May the answer's thin lines cross a bow in view?** They do, as before: a boat's line fills the column before its bow, which is a rival's first if that's one column ahead, and a tag's pointer or a hidden bow's frame can cross another bow too. Rule 17 is taken to be met by the bow's card, whose close-up has only its own line. The alternative is to break each line around the other bows.

## Rules that must always hold
1. A place goes by the first time that the bow reaches the line. A paddle never wins or loses a place.
2. Boats that arrive in the same time column are tied, and no others are.
3. The answer never claims that the picture settles a place when the bow is hidden, or when a boat ahead of it has yet to be seen.
4. The picture agrees with the answer: every finisher's column is in it, and a bow in view first shows in the column that the answer marks.
5. The practice picture doesn't give the answer away, and nor does the place, size or order of its close-ups.
6. A seed always gives the same race, and that race is close.
7. A boat whose spot is covered as the picture ends is never given a sure DNF, and no place is called settled that its arrival during that cover could change.
8. A lucky guess never scores: wherever each hidden bow or `DNF?` arrived, among the columns in which it could have, a sheet's score would be the same.
9. Copying the answer's marks gets every point.
10. A set's handout names no seed or lesson, and gives no answer away.
11. The same command always gives the same set. No race comes twice in it, or in a neighboring seed's.
12. `set` never changes a folder that isn't empty, and `mark` writes nothing. A refusal prints no marks.
13. A close-up shows the photo's own pixels, and gives each column the same time as the photo does.
14. `--zoom` changes only the practice page, and not its photo.
15. Within README.md's limits, no place is called settled that a bow arriving with its tip covered could change.
16. A printed page loses nothing.
17. Every paddle that the answer times, and every bow that it takes as in view, can be seen in the photo in that column. The answer's own marks let a trainee see that bow.

## Other rules
- Column 0 is taken at time 0. A bow exactly on the line has arrived, and a time is its column's, so times are rounded up.
- A bow that's over the line and back between two columns hasn't crossed.
- Tied boats share the higher place, and the next place is skipped: 1, 2, 2, 4.
- A bow is in view if one whole pixel of it is, and one of its tip's is clear too. A tip that would fill no whole pixel is never covered.
- A hidden bow is always unsettled, even with no rival near it. Its doubt lasts while its spot is covered, even once its paddler has been seen.
- A bow in view is unsettled if a hidden one could have arrived in its column.
- A hidden bow could have arrived at any time until its spot is clear and the picture has shown a whole pixel of its hull or crew. A paddle or a reflection doesn't count. If that never happens, every later place gets a `?`.
- A tag stays level with its lane's label, and 34 pixels or more from each bow in its rows, hidden or not. It takes the nearest such place in front of its own bow, or else behind it. The page is widened if need be, so no tag is left out.
- A hidden bow's tag and card go by the middle of the whole bow, so they may show only what hides it.
- A paddler or a paddle can hide a bow as a hull can, and so can the boat's own paddle. A hidden bow still gets its true place, with a `?`.
- "Hidden behind" names only a finisher's cover on arrival: the nearest lanes in the way in its column, or in the column before if it's clear by then. Lanes that cover its tip are named too. Others may cover its spot during the rest of the times that are given, which never start before the picture does.
- A paddle that shows in the photo's first column is given no time, but counts from that column for the `paddle` reason.
- A boat that doesn't reach the line by the camera's last column is listed as DNF. That column is the last one within the camera's seconds.
- A DNF's spot is covered or clear by the same rule as a bow's, so its own paddle can hide it. That's judged in the picture's last column, which may be earlier than the camera's.
- A `DNF?` is listed among the DNFs, by lane. Its remark names the nearest lanes in the way in that last column, and the first column of that unbroken cover, within the picture.
- Each finisher that's timed in that first column or later gets a `?`, and a bow in view names the DNF's lane among what's hidden.
- A race is refused if no boat finishes, if the picture would be too wide, or if a finisher's bow is smaller than a pixel. So is a file with an unknown field.
- The picture ends soon after the last boat stops moving across the line, so one that stops on the line runs off the edge.
- Every title and name shows whole on each page that has it. The page or the card is made wider for it, and the photo stays as it is.
- Lanes 11 to 20 have the same colors as lanes 1 to 10.
- A seed's race also depends on `--boats` and `--lesson`. Its first two places can always be settled from the picture.
- Any file named practice.svg or answer.svg in the output folder is replaced, whatever it holds.
- A run that's cut short may leave a practice picture with no answer, but never with another race's. Two runs into one folder take turns to save.
- If a set's lessons can't be shared exactly, the seed also chooses which get one more.
- A hidden file makes a folder not empty. Of two sets into one folder at once, one is saved and the other is refused.
- A set's calls.txt is saved last. A run that's cut short leaves a folder without it, which has to be emptied before another try.
- A place's ending has to be its own, so `2th` is unreadable. So are `02`, `=DNF`, and a space inside a call. Spaces and tabs around a line's other words don't matter.
- An exercise's heading may come again, with other lanes. A box that's given twice is refused even if it's blank, and so is a lane before any heading.
- A boat that crosses unseen and backs out is marked by its answer, though another race may have the same picture. So rule 8 holds between races whose answers give the same times.
- A `DNF?` never gets the hidden bow's allowance. A bow in view could only have arrived in its own column.
- For `paddle` and `tie`, a hidden rival counts by its true column. A finisher that's called `DNF`, or given the same place as a DNF, is `order`, and so is a DNF that's given a place.
- Only a missing file ends a key. One that's there but can't be read is refused, as is a link that's broken or leads out of the key's folder.
- A close-up goes by the column in which the photo first shows its boat, and takes in the 70 before it. Placing it by a time that the photo hides would break rules 5 and 10.
- A close-up is 100 columns wide, or the whole photo if that's less. It starts on a multiple of 10, unless the photo's end is in the way, so a bow has no fixed place in it.
- Boats that first show within 10 columns of each other get the same columns, and so does a chain of such boats. Their close-ups are widened to hold them all.
- A close-up has every row that its boat's hull could fill, so it may have more than 38.
- Close-ups go in lane order, with as many to a row as the page has room for. The page is widened to fit at least two.
