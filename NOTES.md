# Notes

## Rules that must always hold
1. A place goes by the first time that the bow reaches the line. A paddle never wins or loses a place.
2. Boats that arrive in the same time column are tied, and no others are.
3. The answer never claims that the picture settles a place when the bow is hidden, or when a boat ahead of it has yet to be seen.
4. The picture agrees with the answer: every finisher's column is in it, and a bow in view first shows in the column that the answer marks.
5. The practice picture doesn't give the answer away.
6. A seed always gives the same race, and that race is close.
7. A boat whose spot is covered as the picture ends is never given a sure DNF, and no place is called settled that its arrival during that cover could change.

## Other rules
- Column 0 is taken at time 0. A bow exactly on the line has arrived, and a time is its column's, so times are rounded up.
- A bow that's over the line and back between two columns hasn't crossed.
- Tied boats share the higher place, and the next place is skipped: 1, 2, 2, 4.
- A bow is in view if one whole pixel of it is. It's also hidden if its spot was covered in the column before, since it could have arrived then.
- A hidden bow is always unsettled, even with no rival near it. Its doubt lasts while its spot is covered, even once its paddler has been seen.
- A bow in view is unsettled if a hidden one could have arrived in its column.
- A hidden bow could have arrived at any time until its spot is clear and the picture has shown a whole pixel of its hull or crew. A paddle or a reflection doesn't count. If that never happens, every later place gets a `?`.
- A paddler or a paddle can hide a bow as a hull can, and so can the boat's own paddle. A hidden bow still gets its true place, with a `?`.
- "Hidden behind" names only a finisher's cover on arrival: the nearest lanes in the way in its column, or in the column before if it's clear by then. Others may cover its spot during the rest of the times that are given, which never start before the picture does.
- A paddle's time is its first in the picture. One that's already on the line as the picture starts is given no time.
- A boat that doesn't reach the line by the camera's last column is listed as DNF. That column is the last one within the camera's seconds.
- A DNF's spot is covered or clear by the same rule as a bow's, so its own paddle can hide it. That's judged in the picture's last column, which may be earlier than the camera's.
- A `DNF?` is listed among the DNFs, by lane. Its remark names the nearest lanes in the way in that last column, and the first column of that unbroken cover, within the picture.
- Each finisher that's timed in that first column or later gets a `?`, and a bow in view names the DNF's lane among what's hidden.
- A race is refused if no boat finishes, if the picture would be too wide, or if a finisher's bow is smaller than a pixel. So is a file with an unknown field.
- The picture ends soon after the last boat stops moving across the line, so one that stops on the line runs off the edge.
- Every title and name shows whole on each page that has it. The page or the card is made wider for it, and the photo stays as it is.
- Lanes 11 to 20 have the same colors as lanes 1 to 10.
- A seed's race also depends on `--boats` and `--lesson`. Its first two places can always be settled from the picture.
- Any file named practice.svg or answer.svg in the output folder is replaced, whatever it holds.
- A run that's cut short may leave a practice picture with no answer, but never with another race's. Two runs into one folder take turns to save.
