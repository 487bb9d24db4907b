# Reviews

## 2027-01-09, at e4370b2: no bug found

### What was tried
- About 13,000 random jobs through the built program, with and without `--lengths` and `--cut-at`.
  There was no panic, no board outside a section and no wrong value.
  - Tiny logs on a coarse grid, for ties, slivers, sections that share no wood, a blade of 0, and
    sections closer than the blade is wide. These were compared with test/best.py's full search.
  - Logs out to 5 m and 100 m, at the lowest and highest prices, checked by test/audit.py.
  - Rough outlines with dents, whose boards were checked against the outlines as measured.
- `--cut-at` at and just past both limits, and written in odd ways.
- Files that are empty, doubled, cut short or not UTF-8, and ones with a byte order mark, CR line
  ends, quotes, decimal commas or repeated columns. `--svg` aimed at an input, a folder and standard
  output. The report piped back in.
- Size: 3,000 sections of 360 corners took 8 s, or 23 s and 900 MB with eight stock lengths. A 1.2 m
  thick log of 600 sections, with 1,500 prices and 15 stock lengths, took 19 s.
- The SVG was read as text only, and not seen as a picture.

### For the owner to decide
None of these breaks a written rule, but each could cost a sawyer wood. The likeliest come first.
Except in 1 and 4, the blade is 3 mm and the price list is the one row `50,50,1800,2`. A "103
square" is `0,0 103,0 103,103 0,103`.

1. **`--cut-at` often doesn't cut, so boards run through the knots that it was meant to cut out.**
   This is the open question in NOTES.md, and it's the usual outcome. With the files in examples/,
   `--kerf 3.2` and a position every 100 mm, the cut was made at 10 of 47 positions. With
   README.md's `--lengths 1800,2400,3000,3600,4200 --trim 50`, it was made at none. There,
   `--cut-at 2400` gives seven boards that all cross 2400 mm. The report says "Cut in two, it would
   be worth 101.34", but there's no way to get that plan. Should a given cut always be made?
2. **"No board on the price list can be sawn from this log" is said of logs that have boards.** Take
   a 103 square at 0 and 2000, and a 40 square at 3000. With `--cut-at 1500` or `--full-length`,
   that line is the whole report. With neither, the log gives 4 boards worth 16.00. Should the
   message say that a cut elsewhere wasn't tried, so that the log isn't scrapped?
3. **A slab gives one run, so a long log's spare length goes unused.** A 103 square at 0 and 8000,
   with `--lengths 1800`, gives 8 boards worth 28.80. They end at 3603 mm. The sound 4.4 m beyond
   would give 8 more, and the report doesn't mention it.
4. **A repeated option silently replaces the first.** With the files in examples/ and `--kerf 3.2`,
   `--lengths 4200 --lengths 1800` plans for 1800 alone, at 113.40, where `--lengths 4200,1800` gets
   124.32. Likewise `--cut-at 1000 --cut-at 2400` ignores 1000. Should a repeat be refused?
5. **A damaged file can still be a valid one, and is then planned without warning.** With a 103
   square at 0 and 3000, a log file that has lost its last corner gives 6.00 in place of 24.00. In a
   price list with a notes column, a lone `"` as a ditto mark on two rows makes one quoted cell of
   them, so the second row's price is lost. Should the report say how many sections and prices it
   read?
