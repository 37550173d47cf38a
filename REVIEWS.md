# Reviews

## 2027-01-07, of f11722d
Two bugs were found. Neither changes a place or a score.

### Bugs
**1. The answer times a paddle that the photo doesn't show, so a `paddle` exercise can lack its lesson.**

    photofinish close 13 --lesson paddle --zoom 8 --out heat

- *Right:* the photo shows the runner-up's paddle on the line before the winner's bow, at the time that the answer gives. README.md promises that lesson, and NOTES.md says "A paddle's time is its first in the picture."
- *Seen:* lane 6 wins at 2.176 s, and the answer says of lane 2, "Its paddle reached the line at 2.164 s". The photo has no pixel of that paddle before lane 2's own bow, at 2.178 s, and no other boat is in the way. `mark` still gives `paddle` as the reason for `lane 2: 1st`.

That was the only one among seeds 0 to 999. In this race, the answer gives the paddle 0.897 s, and the photo first shows it at 0.929 s, 32 columns later:

    {"boats":[{"lane":1,"start":2,"speeds":[{"at":0,"speed":2}],"hull":{"length":1.5,"height":0.15},
      "phase":0.21,"rhythm":[{"at":0,"strokes_per_minute":0}]}]}

**2. A hidden boat's close-up can show only its rival, though the photo shows the boat.** Draw this with `--zoom 4`:

    {"camera":{"height":1},"boats":[
      {"lane":1,"start":9,"speeds":[{"at":0,"speed":4.5}],"hull":{"length":6.5,"paddlers":2,"height":0.32}},
      {"lane":2,"start":9.45,"speeds":[{"at":0,"speed":4.5}]}]}

- *Right:* lane 2's close-up shows where its bow reaches the line, as the ticket asks, or else "where its boat first comes into view", as README.md says of a hidden bow.
- *Seen:* it shows neither. The bow arrives at 2.100 s, and the close-up runs from 2.500 s to 2.599 s. Lane 2's paddler does come into view in those columns, but above the close-up's top edge. So under the label "Lane 2" is lane 1's red deck and cockpit.

### For the owner to decide
- **Printing from Chromium with its default settings loses close-ups.** It prints only the left 1,112 pixels of a page, on letter paper. For exercise 8 of `set 7 --zoom 4`, lane 3's close-up is cut off before its bow. Lanes 4 and 5 get none, and they're the two that are within two columns of the winner. Half of the photo is lost too. The file is whole, but README.md doesn't say to scale it to fit.
- **The same practice page can have two answers, so one trainee's right call is another's mistake.** README.md names both gaps. In this race, lane 2 crosses unseen and backs out, and the answer is `1st?` and `2nd?`. With its `start` at 50, the page is the same byte for byte, and the answer is a sure `1st` and `DNF`.

      {"camera":{"height":0.5},"boats":[{"lane":1,"start":2,"speeds":[{"at":0,"speed":5}],"hull":{"height":0.5}},
        {"lane":2,"start":3.2,"speeds":[{"at":0.8,"speed":4},{"at":1,"speed":-4},{"at":1.5,"speed":-4},{"at":1.7,"speed":0}]}]}

  The same happened when a round bow stopped behind a hull, just short of the line or just over it, with 100 rows and 20 ms columns. Its spot fills no whole pixel there. With 120 rows it was `DNF?`.
- **A hidden bow may arrive off its close-up's left edge** (the first open question in NOTES.md). That happened to 30 of 143 hidden bows in random race files, and to none of the 128 in sets 0 to 39.
- **A key with a gap is marked short without a word.** With 3.json gone from a set of 8, a sheet that only has exercise 1 scores "1 of 12", and not of 48. A sheet that names exercise 3 is refused.
- **A link inside the output folder is followed.** If practice.svg is a link to another file there, `close` overwrites that file. If it's a link to answer.svg, the practice page is the answer. A link that leads out of the folder is refused.

### Tried, with nothing else found
- 1,000 random race files across the fields' ranges, of which 672 were drawn and the rest refused. Their places, times, marks and close-ups were read back with the checks in test/pictures.py and test/close_ups.py.
- 3,360 seeded races of every size and lesson, the extreme seeds, and the close-ups of 320 exercises.
- The largest photo at `--zoom 8` (8 s, and Chromium shows it), the largest set (6 s), 36,000 speeds for each of 9 boats (3 s), and 500 sheets at once.
- Odd values of `--zoom`, markup and unusual Unicode in names, repeated and ill-typed fields, a byte order mark, UTF-16, and a sheet given twice or pasted twice.
- Pipes as input, a key's race cut short, four sets into one folder at once, a set killed halfway, and a full standard output.

## 2027-01-07, of 2101496
This looked where the review above didn't, mostly at the answer page and at bows that are only just in view. Three more bugs were found, and the first changes a score. The code is the same as above, so those two bugs remain.

### Bugs
**1. A place is called settled when the same page could be a hidden tie, with every boat going forward.**

    {"camera":{"height":1,"column_ms":10},"boats":[
      {"lane":1,"start":3.5,"speeds":[{"at":0,"speed":5}],"hull":{"height":0.26}},
      {"lane":2,"start":5.001,"speeds":[{"at":0,"speed":5}],"hull":{"height":0.3,"nose":"round"}},
      {"lane":3,"start":5,"speeds":[{"at":0,"speed":5}],"hull":{"height":0.4}}]}

For a second race, give lane 2 these:

    "start":5,"speeds":[{"at":1,"speed":5},{"at":1.005,"speed":4.8},{"at":1.01,"speed":5}]

- *Right:* lanes 2 and 3 get a `?` in both. Lane 1 hides the tip of lane 2's bow, and what comes into view at 1.010 s is the deck behind the tip, so nobody can tell whether it had arrived at 1.000 s. SPEC.md says that the picture can't settle such a place, and NOTES.md calls a bow hidden when "it could have arrived" unseen in the column before.
- *Seen:* the two practice pages are the same byte for byte, with or without `--zoom 8`. The second answer is `=2nd?` for both lanes, but the first is a sure `2nd` for lane 3 and `3rd` for lane 2. A sheet with `1st`, `?`, `?` scores 3 of 3 for the second, and 1 of 3 for the first, with two `doubt`s.

The first answer does follow README.md's wording of a bow's spot, but this is neither of the gaps that README.md names: no boat backs out, and none is a DNF. A millimeter of `start` also turned a sure place into a hidden bow with 1 ms columns, and with a `plumb` nose at 2 ms or more. I didn't compare those pages.

**2. The answer's close-up of a bow in view can show only its rival's hull.**

    {"camera":{"height":1},"boats":[{"lane":1,"start":9,"speeds":[{"at":0,"speed":4.5}]},
      {"lane":2,"start":10.08,"speeds":[{"at":0,"speed":4.5}]}]}

- *Right:* lane 2's card in answer.svg shows the yellow bow that makes it a sure `2nd`. README.md promises a close-up of each bow, and a trainee who wrote `?` needs it to see why that's wrong.
- *Seen:* the bow shows in rows 499 to 502 of the photo, and the close-up has rows 503 to 540. So the card has a solid line through the middle of lane 1's red hull, and no bow. In the photo, the `2nd` tag points at that red hull too.

This isn't bug 2 above, which is of a hidden bow on the practice page. In 400 random races of default boats, it happened to 15 of 379 bows in view with 800 rows and a camera at 0.5 or 1 m, and to 132 of 555 with 1,600 rows and a camera up to 1.5 m. It never happened at 2 m.

**3. On the answer, one boat's place can be drawn over another's bow.** See key/1.svg after this:

    photofinish set 109 --boats 9 --out course

- *Right:* lane 7's bow, which is 3rd, can be seen touching its line, as the page's own heading says.
- *Seen:* lane 8's `4th` tag covers the tip of that bow, where it meets the line, so the boat that was 3rd seems to be labeled `4th`. Its card is right.

In sets 100 to 159, a tag covered a bow in view in 3 of 480 exercises with 9 boats, and in none of 480 with 6.

### For the owner to decide
- **"One whole pixel" can be too little to see a bow by.** In exercise 7 of `set 114 --boats 9`, lane 3's white bow arrives behind its own white blade. All that stands out in its column is one white pixel on the blade's edge. It's a sure `3rd`, two columns ahead of the 4th, so a trainee's `?` loses the point.
- **Many boats that stay hidden for a long time are slow to draw.** With a camera at 0.5 m, lane 1 stopped across the line, 18 boats stopped just over it behind that hull, and a last one creeping through at 0.2 m/s, `draw --zoom 4` took 174 s at 2,000 rows. With 9 boats and 800 rows it took 18 s, and `mark` took 8 s. I doubt that a trainer would write such a race.

### Tried, with nothing else found
- Answer pages in Chromium, with a low camera, ties, few rows, and bows at the photo's left edge. Also a practice page with lanes 1 and 11, which share a color.
- Whether the pixels change sharply at each settled bow, in 2,000 `paddle` seeds.
- Each way of writing `--out`, options given twice, and paths that are empty, `-`, `.`, not UTF-8, a file, or a broken link. A folder in a picture's place, and a set, a key and a sheet reached through links.
- Numbers with exponents, extra zeros, quotes or too many digits, nulls, and names with joiners or direction marks.
- An hour's race of 20 boats (2 s), a finish spread over 20 seconds (1 s), and the same set on one core and on four.
