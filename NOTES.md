# Notes

## Open questions
None.

## Rules that must always hold
1. A place goes by the first time that the bow reaches the line, and never by a paddle. Boats that arrive in the same time column are tied, and no others are.
2. Within README.md's limits, the answer never calls a place settled, or a DNF sure, if something unseen could change it. That may be its own hidden bow, a boat ahead that has yet to be seen, a bow that arrives with its tip covered, or a boat whose spot is covered as the picture ends.
3. The picture agrees with the answer. Every finisher's column is in it, and each bow in view and each paddle that's timed first shows in the column that the answer gives. The answer's own marks let a trainee see that bow.
4. Nothing that a trainee is given tells the answer, not even the place, size or order of the close-ups. A set's handout names no seed or lesson.
5. The same command always gives the same race or set, and every seeded race is close. No race comes twice in a set, or in a neighboring seed's.
6. A lucky guess never scores: wherever each hidden bow or `DNF?` arrived, among the columns in which it could have, a sheet's score would be the same.
7. Copying the answer's marks gets every point.
8. `set` never changes a folder that isn't empty, and `mark` writes nothing. A refusal prints no marks.
9. `--zoom` only adds close-ups to the practice page. They show the photo's own pixels, and give each column the same time as the photo does.
10. A printed page loses nothing.

## Other rules

### Times
- Column 0 is taken at time 0, and the camera's last column is the last one within its seconds.
- A bow exactly on the line has arrived, and its time is its column's, so times are rounded up. A bow that's over the line and back between two columns hasn't crossed.
- A paddle that shows in the photo's first column is given no time, but counts from that column for the `paddle` reason.
- The picture ends soon after the last boat stops moving across the line, so one that stops on the line runs off the edge. Its last column, where a DNF's spot is judged, may be earlier than the camera's.

### What's hidden
- A hull, a paddler or a paddle can cover the spot of a finisher or a DNF, and so can the boat's own paddle.
- A boat has been shown once the picture has a whole pixel of its hull or crew. A paddle or a reflection doesn't count. If a hidden boat is never shown, every later place gets a `?`.
- "Hidden behind" names the nearest lanes in the way of a bow's spot or its tip in its column, or in the column before if both are clear by then. Other lanes may cover it during the rest of its times.
- The remark for a `DNF?` names the nearest lanes in the way in the picture's last column, and the first column of that unbroken cover.
- A bow in view that gets a `?` names the lane of each hidden bow or `DNF?` that could have arrived in its column.

### Pages
- Tied boats are listed by lane, and so are the DNFs, with or without a `?`.
- A tag stays level with its lane's label, and 34 pixels or more from each bow in its rows, hidden or not. It takes the nearest such place in front of its own bow, or else behind it. The page is widened if need be, so no tag is left out.
- The answer's thin lines may cross a rival's bow in the main photo, since that bow's card shows it.
- A hidden bow's tag and card go by the middle of the whole bow, so they may show only what hides it.
- The page or the card is widened to show a title or a name whole.
- Lanes 11 to 20 have the same colors as lanes 1 to 10.

### Close-ups
- A close-up takes in the 70 columns before the one in which the photo first shows its boat. Placing it by a time that the photo hides would break rule 4.
- It's 100 columns wide, or the whole photo if that's less. It starts on a multiple of 10, unless the photo's end is in the way.
- Boats that first show within 10 columns of each other get the same columns, and so does a chain of such boats. Their close-ups are widened to hold them all.
- A close-up has every row that its boat's hull could fill, so it may have more than 38.
- There are as many to a row as the page has room for. The page is widened to fit at least two.

### Seeds, sets and files
- A seed's race also depends on `--boats` and `--lesson`. Its first two places can always be settled from the picture.
- If a set's lessons can't be shared exactly, the seed also chooses which get one more.
- Any file named practice.svg or answer.svg in the output folder is replaced, whatever it holds. A run that's cut short may leave a practice picture with no answer. Two runs into one folder take turns to save.
- A hidden file makes a folder not empty. Of two sets into one folder at once, one is saved and the other is refused.
- A set's calls.txt is saved last. A run that's cut short leaves a folder without it, which has to be emptied before another try.

### Marking
- A place's ending has to be its own, so `2th` is unreadable. So are `02`, `=DNF`, and a space inside a call. Spaces and tabs around a line's other words don't matter.
- An exercise's heading may come again, with other lanes. A box that's given twice is refused even if it's blank, and so is a lane before any heading.
- A boat that crosses unseen and backs out is marked by its answer, though another race may have the same picture. So rule 6 holds between races whose answers give the same times.
- A `DNF?` never gets the hidden bow's allowance. For that allowance, a bow in view could only have arrived in its own column.
- For `paddle` and `tie`, a hidden rival counts by its true column. A finisher that's called `DNF`, or given the same place as a DNF, is `order`, and so is a DNF that's given a place.
- Only a missing file ends a key. One that's there but can't be read is refused, as is a link that's broken or leads out of the key's folder.
