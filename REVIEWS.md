# Reviews

## 2027-01-07, of f11722d
Two bugs were found. Neither changes a place or a score.

### Bugs
**1. The answer times a paddle that the photo doesn't show, so a `paddle` exercise can lack its lesson.**

    photofinish close 13 --lesson paddle --zoom 8 --out heat

- *Right:* the photo shows the runner-up's paddle on the line before the winner's bow, at the time that the answer gives. README.md promises that lesson, and NOTES.md says "A paddle's time is its first in the picture."
- *Seen:* lane 6 wins at 2.176 s, and the answer says of lane 2, "Its paddle reached the line at 2.164 s". The photo has no pixel of that paddle before lane 2's own bow, at 2.178 s, and no other boat is in the way. `mark` still gives `paddle` as the reason for `lane 2: 1st`.

That was the only one among seeds 0 to 999. In this race, the answer gives the paddle 0.897 s, and the photo first shows it at 0.929 s, 32 columns later:

    {"boats":[{"lane":1,"start":2,"speeds":[{"at":0,"speed":2}],"hull":{"length":1.5,"height":0.15},
      "phase":0.21,"rhythm":[{"at":0,"strokes_per_minute":0}]}]}

**2. A hidden boat's close-up can show only its rival, though the photo shows the boat.** Draw this with `--zoom 4`:

    {"camera":{"height":1},"boats":[
      {"lane":1,"start":9,"speeds":[{"at":0,"speed":4.5}],"hull":{"length":6.5,"paddlers":2,"height":0.32}},
      {"lane":2,"start":9.45,"speeds":[{"at":0,"speed":4.5}]}]}

- *Right:* lane 2's close-up shows where its bow reaches the line, as the ticket asks, or else "where its boat first comes into view", as README.md says of a hidden bow.
- *Seen:* it shows neither. The bow arrives at 2.100 s, and the close-up runs from 2.500 s to 2.599 s. Lane 2's paddler does come into view in those columns, but above the close-up's top edge. So under the label "Lane 2" is lane 1's red deck and cockpit.

### For the owner to decide
- **Printing from Chromium with its default settings loses close-ups.** It prints only the left 1,112 pixels of a page, on letter paper. For exercise 8 of `set 7 --zoom 4`, lane 3's close-up is cut off before its bow. Lanes 4 and 5 get none, and they're the two that are within two columns of the winner. Half of the photo is lost too. The file is whole, but README.md doesn't say to scale it to fit.
- **The same practice page can have two answers, so one trainee's right call is another's mistake.** README.md names both gaps. In this race, lane 2 crosses unseen and backs out, and the answer is `1st?` and `2nd?`. With its `start` at 50, the page is the same byte for byte, and the answer is a sure `1st` and `DNF`.

      {"camera":{"height":0.5},"boats":[{"lane":1,"start":2,"speeds":[{"at":0,"speed":5}],"hull":{"height":0.5}},
        {"lane":2,"start":3.2,"speeds":[{"at":0.8,"speed":4},{"at":1,"speed":-4},{"at":1.5,"speed":-4},{"at":1.7,"speed":0}]}]}

  The same happened when a round bow stopped behind a hull, just short of the line or just over it, with 100 rows and 20 ms columns. Its spot fills no whole pixel there. With 120 rows it was `DNF?`.
- **A hidden bow may arrive off its close-up's left edge** (the first open question in NOTES.md). That happened to 30 of 143 hidden bows in random race files, and to none of the 128 in sets 0 to 39.
- **A key with a gap is marked short without a word.** With 3.json gone from a set of 8, a sheet that only has exercise 1 scores "1 of 12", and not of 48. A sheet that names exercise 3 is refused.
- **A link inside the output folder is followed.** If practice.svg is a link to another file there, `close` overwrites that file. If it's a link to answer.svg, the practice page is the answer. A link that leads out of the folder is refused.

### Tried, with nothing else found
- 1,000 random race files across the fields' ranges, of which 672 were drawn and the rest refused. Their places, times, marks and close-ups were read back with the checks in test/pictures.py and test/close_ups.py.
- 3,360 seeded races of every size and lesson, the extreme seeds, and the close-ups of 320 exercises.
- The largest photo at `--zoom 8` (8 s, and Chromium shows it), the largest set (6 s), 36,000 speeds for each of 9 boats (3 s), and 500 sheets at once.
- Odd values of `--zoom`, markup and unusual Unicode in names, repeated and ill-typed fields, a byte order mark, UTF-16, and a sheet given twice or pasted twice.
- Pipes as input, a key's race cut short, four sets into one folder at once, a set killed halfway, and a full standard output.
