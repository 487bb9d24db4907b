# Reviews

## 2027-01-09, at e4370b2: no bug found

### What was tried
- About 13,000 random jobs through the built program, with and without `--lengths` and `--cut-at`.
  There was no panic, no board outside a section and no wrong value.
  - Tiny logs on a coarse grid, for ties, slivers, sections that share no wood, a blade of 0, and
    sections closer than the blade is wide. These were compared with test/best.py's full search.
  - Logs out to 5 m and 100 m, at the lowest and highest prices, checked by test/audit.py.
  - Rough outlines with dents, whose boards were checked against the outlines as measured.
- `--cut-at` at and just past both limits, and written in odd ways.
- Files that are empty, doubled, cut short or not UTF-8, and ones with a byte order mark, CR line
  ends, quotes, decimal commas or repeated columns. `--svg` aimed at an input, a folder and standard
  output. The report piped back in.
- Size: 3,000 sections of 360 corners took 8 s, or 23 s and 900 MB with eight stock lengths. A 1.2 m
  thick log of 600 sections, with 1,500 prices and 15 stock lengths, took 19 s.
- The SVG was read as text only, and not seen as a picture.

### For the owner to decide
None of these breaks a written rule, but each could cost a sawyer wood. The likeliest come first.
Except in 1 and 4, the blade is 3 mm and the price list is the one row `50,50,1800,2`. A "103
square" is `0,0 103,0 103,103 0,103`.

1. **`--cut-at` often doesn't cut, so boards run through the knots that it was meant to cut out.**
   This is the open question in NOTES.md, and it's the usual outcome. With the files in examples/,
   `--kerf 3.2` and a position every 100 mm, the cut was made at 10 of 47 positions. With
   README.md's `--lengths 1800,2400,3000,3600,4200 --trim 50`, it was made at none. There,
   `--cut-at 2400` gives seven boards that all cross 2400 mm. The report says "Cut in two, it would
   be worth 101.34", but there's no way to get that plan. Should a given cut always be made?
2. **"No board on the price list can be sawn from this log" is said of logs that have boards.** Take
   a 103 square at 0 and 2000, and a 40 square at 3000. With `--cut-at 1500` or `--full-length`,
   that line is the whole report. With neither, the log gives 4 boards worth 16.00. Should the
   message say that a cut elsewhere wasn't tried, so that the log isn't scrapped?
3. **A slab gives one run, so a long log's spare length goes unused.** A 103 square at 0 and 8000,
   with `--lengths 1800`, gives 8 boards worth 28.80. They end at 3603 mm. The sound 4.4 m beyond
   would give 8 more, and the report doesn't mention it.
4. **A repeated option silently replaces the first.** With the files in examples/ and `--kerf 3.2`,
   `--lengths 4200 --lengths 1800` plans for 1800 alone, at 113.40, where `--lengths 4200,1800` gets
   124.32. Likewise `--cut-at 1000 --cut-at 2400` ignores 1000. Should a repeat be refused?
5. **A damaged file can still be a valid one, and is then planned without warning.** With a 103
   square at 0 and 3000, a log file that has lost its last corner gives 6.00 in place of 24.00. In a
   price list with a notes column, a lone `"` as a ditto mark on two rows makes one quoted cell of
   them, so the second row's price is lost. Should the report say how many sections and prices it
   read?

## 2027-01-09, at 9e47728: no bug found

This one looked where the first didn't. The first's five questions still stand.

### What was tried
- The crosscut on logs of real size, which test/best.py takes as given. There were about 2,000 logs
  with uneven sections and sudden bends, and half had stock lengths. Their best cuts were compared
  with 105,000 runs of `--cut-at`. With `--lengths`, no place was better, and no earlier one was as
  good as a cut that was made. Without it, seven were better, by at most 5 cents, which is the
  rounding that NOTES.md allows.
- The values of cuts that aren't made. At 14,000 of those positions, made or not, the log was split
  by hand and each piece was planned and audited. They always added up to the printed value.
- One change at a time to the same logs. Reversing, mirroring, turning or moving a log, or reversing
  and doubling its price list, never changed a value. Nor did fewer prices, lengths or directions,
  or more trim, gain beyond rounding. A wider blade gained once, rightly, by taking out all of the
  3.3 mm between two sections.
- 1,270 rough logs and squared beams at `--step 1`, many 4.5 m off the axis. None gave a panic.
- Price lists as a spreadsheet writes them: blank rows, ragged rows, inch marks, semicolons, a
  repeated header and look-alike columns. Each was read rightly or refused.
- Inputs from pipes. `--svg` through broken links, at the file behind standard input, on a full
  disk, from four runs at once, and killed while planning. No input or earlier drawing was damaged.
  One, two and four cores gave the same output.
- Size: 200,000 corners to a section took under a second, 20,000 sections 54 s, and 43 stock lengths
  at `--step 1` 23 s. Only lists beyond a real mill's took over a minute: 186 thicknesses with those
  43 lengths (62 s), and 51,000 prices with 600 sections (99 s).
- Two SVGs were seen as pictures, though in a rough renderer and not in a browser. The example's is
  clear, with no text cut off.

### For the owner to decide
None of these breaks a written rule. The costliest come first. Unless another is given, the blade is
3 mm and the price list is the one row `50,50,1800,2`. An "N square" is `0,0 N,0 N,N 0,N`.

1. **Minimum lengths in meters are taken as millimeters, without warning.** It's an easy slip next
   to `price_per_meter`. Write 1.8 and 4.2 for 1800 and 4200 in examples/prices.csv, and use
   `--kerf 3.2`. The example log is then cut at 4000 mm "for 16 boards worth 156.99". Eight are
   796.8 mm long and can't be sold, and 4000 mm boards get the price for 4200. Should a `min_length`
   under 100 mm be refused, as such a stock length is?
2. **A log that's measured only at its ends never gains from a crosscut,** however much it tapers,
   since both pieces have to fit both ends. A 160 square at 0 and a 60 square at 4000 give 8.00, and
   "Cut in two, it would be worth 7.99". Add the 110 square at 2000 that lies on the same taper, and
   it's cut there for 19.99. Should the report suggest measuring another section?
3. **"Cut in two, it would be worth" doesn't say where, and may mean only shaving an end.** A 103
   square at 0 and 3000 gives 24.00, and "Cut in two, it would be worth 23.96". A sawyer could take
   it that halving the log costs 4 cents, but `--cut-at 1500` gives 0.00. The search also tries a
   piece of no length, which `--cut-at` refuses. So with the far end at 1803, it says 14.40, though
   any cut that leaves two pieces gives nothing. And a 60 square at 0, with 103 squares at 2 and
   3000, is "cut in two" with a piece "0 to 0 mm". Should the line give the cut's position?
4. **The SVG's blade positions print over each other when a thick log is sawn thin.** An 800 square
   at 0 and 3000, with `10,100,1800,0.70` and `--kerf 2`, has 13 pixel labels about 7 pixels apart.
   The report's table is unaffected. It never happened in 1,000 logs up to 600 mm thick with
   examples/prices.csv. Should the labels shrink, as the boards' do?
