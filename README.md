# sawplan: boards inside a crooked log

sawplan is a command for a small sawmill. You give it a log's measured cross sections and your price
list, and it chooses the parallel saw cuts that yield the most valuable boards. It prints the blade
positions, a list of the boards and a view of the log's end.

A log is sawn in up to three steps:
1. It may be cut in two across its length. That's the *crosscut*. A *piece* is either of the two
   parts, or the whole log if it isn't cut.
2. Each piece is turned to its own best direction, and parallel cuts divide it into *slabs*, which
   are flat slices as thick as a board.
3. Each slab is *edged*, which means sawn lengthwise into one or more boards, side by side.

## Planning a log
From the project's top folder, build the program and run it on the example log. `--kerf` is the
width of the blade's cut, in millimeters.

    stet build -o tmp/sawplan
    tmp/sawplan examples/crooked.txt --prices examples/prices.csv --kerf 3.2 --svg tmp/end-view.svg

It prints a report, and saves a drawing to scale in tmp/end-view.svg.

## Reading the plan
The report begins by saying whether to cut the log in two, and goes on to compare the directions at
full length.

    Cut the log in two, for 16 boards worth 138.14.
    The blade takes from 2996.8 to 3000 mm along it.
    At full length, the log would be worth 132.00.

Then it has instructions for each piece. These are for the example's second piece:

    == 3000 to 4800 mm: 6 boards worth 44.10 ==
    Its sections have 530.7 sq cm of wood in common.
    Saw it as it was measured, with level cuts.

    Blade positions, in mm above the axis
    cut  top face  bottom face  frees slab
      1     107.3        104.1
      2      79.1         75.9           1
      3      25.9         22.7           2
      4     -27.3        -30.5           3
      5     -80.5        -83.7           4
      6    -108.7       -111.9           5
      7    -136.9       -140.1           6

    Boards, with their edges in mm to the right of the axis
    board  slab  thickness  width  length    left  right  value
        1     1         25    150    1800   -93.8   56.2   3.96
        2     2         50    200    1800    -111     89  11.52
        3     3         50    200    1800  -110.9   89.1  11.52
        4     4         50    200    1800  -104.9   95.1  11.52
        5     5         25    150    1800   -79.3   70.7   3.96
        6     6         25     75    1800   -21.7   53.3   1.62

The *axis* is the straight line that the sections were measured from. Look at the piece from the end
that it was measured from, and turn it about the axis if the report says to. Blade positions are
then heights above the axis, for both faces of each cut, from the top down. Each board's edges are
distances to the right of the axis. Negative numbers are below the axis, or left of it. So here the
first two cuts free slab 1, which is edged at 93.8 mm left of the axis and 56.2 mm right of it.

Spare wood is shared evenly above and below the slabs, and left and right of each slab's boards.

The instructions end with a sketch in characters, where the boards are numbered boxes and the wood
that all of the piece's sections share is dotted. The SVG drawing shows that wood in brown.

A piece that ends between two sections has to fit the one beyond its end too. The SVG draws that
section dashed, and gives its position in the caption.

If nothing fits, the report is one sentence, which says what was tried. Unless it ends with "cut in
two anywhere", a crosscut somewhere else might still give boards.

    No board on the price list can be sawn from this log at full length, or cut in two at 1500 mm.

## The log and the price list
Both files are UTF-8 text, and their distances are in millimeters.

**The log** has a line for each section, in order from one end to the other. A line gives the
position along the log, and then the corners of its outline, going either way round. A `#`
begins a comment. Lines may end with LF, CR LF or CR.

    0:    -150,-140 160,-150 170,130 0,190 -160,140
    3000: -120,-110 140,-120 150,110 10,160 -130,120

Measure every section as seen from the same end, with x to the right and y up from the axis,
which needn't be the log's center.

**The price list** is CSV. A board sells at a row's price if it's at least `min_length` long. List a
size again to pay more for long boards. A board gets the best price that its length earns, and its
value is rounded down to a cent.

    thickness,width,min_length,price_per_meter
    50,150,1800,4.50
    50,150,4200,5.20

A board's thickness is its slab's. To allow 100 mm slabs edged into 50 mm boards, list 100 by 50.

## Options
| Option | Meaning |
|-|-|
| `--prices FILE` | This is the price list. It's required. |
| `--kerf MM` | This is the width of the blade's cut. It's required. |
| `--step DEGREES` | Try directions this far apart, from 0 up to 180. It's 15 by default. |
| `--full-length` | Never cut the log in two. |
| `--cut-at MM` | Try the crosscut at this position and no other. It can't be used with `--full-length`. |
| `--lengths MM,MM` | Saw to these stock lengths, each 100 to 100000, in any order. |
| `--trim MM` | Allow this much extra length for squaring a board's ends, both together: 0 (the default) to 1000. It needs `--lengths`. |
| `--svg FILE` | Save a drawing to scale. The report always has a sketch in characters. |

An option that takes a value is refused if it's given twice, even with the same value. So put all of
the stock lengths in one `--lengths`, and all of the prices in one file.

It exits with 0 after a report, even one that says that no board fits, with 2 for a bad option or
input, and with 3 if its output can't be written. A closed pipe, as with `| head`, ends it with 141.

## Stock lengths
Without `--lengths`, every board is as long as its piece. With it, each slab is *docked*, or cut to
length, before it's edged. The part that's kept is its *run*, which is a stock length plus the trim.
A run can be anywhere in its piece, so an outer slab that's only good for part of the log still
gives shorter boards. A slab gives one run, even if what's docked off is long enough for another.

    tmp/sawplan examples/crooked.txt --prices examples/prices.csv --kerf 3.2 \
      --lengths 1800,2400,3000,3600,4200 --trim 50

This leaves the log whole, for 7 boards worth 130.68. `length` is the stock length, and `from` and
`to` are the run's ends, as positions along the log:

    board  slab  thickness  width  length  from    to    left  right  value
        1     1         25    100    4200     0  4250   -62.7   37.3   5.46
        2     2         50    200    4200     0  4250  -108.1   91.9  31.08
        3     3         50    200    4200     0  4250   -95.5  104.5  31.08
        4     4         50    200    4200     0  4250   -81.7  118.3  31.08
        5     5         50    200    3600     0  3650  -102.1   97.9  23.04
        6     6         25    150    3000   800  3850   -76.9   73.1   6.60
        7     7         25    100    1800   800  2650   -70.9   29.1   2.34

- A board has to fit only the sections along its run, trim included, and the one beyond each end
  that falls between two. So a piece may yield boards even if its sections share no wood. Docking
  needs no room for the blade.
- A board is priced at its stock length. The trim earns nothing, and doesn't count toward a
  `min_length`. If no run yields a board, the report says that no board can be sawn.
- Slabs, runs and boards are chosen together, for the most value. "Full length" means no crosscut,
  and allows short runs. The log is cut in two only if that's worth more, and then in exactly the
  best place, unless `--cut-at` gives one.
- If a slab is worth the same several ways where it lies, it gets the longest stock length, then the
  earliest start, then the widest boards. That doesn't decide which of two equally good sets of
  slabs is sawn. Spare wood is measured along each slab's own run.
- The area, the sketch's dots and the SVG's brown wood are still what the whole piece's sections
  share, so a shorter board may reach outside them. The SVG's labels add the stock length, as in
  "7: 25 × 100 × 1800".

## Choosing the crosscut
A crosscut takes the blade's width and costs nothing else. It may fall between sections, and it
leaves each piece at least 0.1 mm long. A log that's too short for that gets none, as with
`--full-length`. A piece with no boards is an offcut.

The program searches for the best place. Without `--lengths`, that search ignores the rounding of
values to a cent. So it may miss the best place by up to a cent a board, or pass over an earlier one
that ties only because of rounding.

`--cut-at` says where the crosscut goes, such as at a ring of knots. No other place is tried. It's a
position along the log, counted as the sections' are. The first piece ends there, and the second
begins one blade's width later.

    tmp/sawplan examples/crooked.txt --prices examples/prices.csv --kerf 3.2 --cut-at 2400

    Cut the log in two, for 16 boards worth 135.01.
    The blade takes from 2400 to 2403.2 mm along it.
    At full length, the log would be worth 132.00.

Each piece is sawn for the most value. With `--lengths`, runs are chosen within the two pieces. A
position that doesn't leave both pieces some length is refused, and the message gives the first and
last that are allowed.

**The cut is still made only if it's worth more than the whole log.** Otherwise the plan is for the
full length, and says what your cut would have been worth. With `--cut-at 3500`:

    Saw the log at full length, for 6 boards worth 132.00.
    Cut in two at 3500 mm, it would be worth 106.75.

Without `--cut-at`, that line gives the best place that was found, and the earliest if several tie.
On a sound log, that often only shaves an end, as in "Cut in two at 0.1 mm". Give that position to
`--cut-at`, and you get the same value.

## Fine points of the input
Distances have at most one decimal place, and prices have at most two. Zeros at the end don't count
as places, so `50.00` is fine. But a number that's written with exactly three places is always
refused, since `4.200` may mean 4200. Write numbers with no thousands mark and no exponent.

An outline has to be convex, apart from dents that are **at most 2 mm deep**, such as rounding
leaves. To measure a dent, lay a straightedge across it, resting on the outline at both sides, and
take the distance to its deepest corner. A deeper dent is refused, and so is an outline that crosses
or touches itself.

No board reaches into a dent. To stay clear, the plan gives up a strip along that side of the
section, as deep as the dent. The report's area and the drawing's brown wood are what's left, and
the drawing shows each outline as it was measured.

A `min_length` is in millimeters, from 100 to 100000. One under 100 is refused, since it was
probably written in meters. Larger numbers are always taken as millimeters, even if you meant
centimeters or inches.

Each row, the header too, has to be one line. A cell may be in quotes, as in `"planed, dry"`, but
one that runs over a line end is refused, in any column, and the message names the line where it
opens. That catches a lone `"` used as a ditto mark, and it refuses a real note of two lines too.

## How sure it is
These things are **proved** of every plan:
- It's made from the log, the whole price list and the blade, as they were read. No corner of an
  outline is lost or moved.
- Boards are at least the blade's width apart: side by side, slab to slab, and across a crosscut.
- The blade positions cut both faces of every slab, and none runs through a slab.
- Every board is a size on the price list, and gets the best price that its length earns, rounded
  down to a cent. None is under 100 mm long.
- Every board is as long as its piece. With `--lengths`, it's a stock length, and its run, trim
  included, is within its piece.
- Every multiple of `--step` below 180 degrees is tried at full length, and the plan is worth at
  least as much as each. The log is cut in two only if that's worth more than all of them, and never
  with `--full-length`.
- A crosscut is tried unless you give `--full-length`, or the log is too short to leave two pieces.
  It's made if it's worth more than the whole log. Made or not, it leaves two pieces, and they're
  the ones that a cut given at its position leaves. Finding the best place for it is only tested.
- With `--cut-at`, the crosscut is tried at that position, and the log is cut nowhere else.
- No other choice of slabs, runs and boards gets more from **the wood that the program found**. That
  goes for each piece, for the whole log, and for the two pieces of a `--cut-at` that isn't made. It
  covers the directions that are tried, with cuts on a 0.1 mm grid and one run to a slab. Finding
  the wood is only tested, so a slip there could miss boards, or even report that none fits.

The proofs begin with the numbers that were read, and end with the plan that's handed to the report
and the drawing. They don't rule out a crash.

One thing is **checked each time,** in exact arithmetic, before anything is printed: every board of
the plan is inside every section along its length as it was measured, dents and all. If it ends
between two sections, it's inside the one beyond too. The program would stop if one weren't. It's
proved that the check is made, and that it covers the whole board and not just its corners.

The rest is **only tested:**
- Slow models, on small logs, test how the wood is found: which sections limit a board, what they
  have in common, and how wide that is at each height. They also test the best place for the
  crosscut, how ties are settled, and that spare wood is shared evenly.
- Tests check that the values given for ways that weren't chosen, such as that of a crosscut that
  isn't made, could really be had. Those ways' boards don't go through the check above.
- Tests cover reading the files and the options, which includes refusing a repeated option or a row
  that's more than one line. They check that each direction is within 0.0001 degrees of its printed
  angle.
- They check which outlines are accepted, the corner that a refusal names, and how much a dent
  costs.
- They check which positions `--cut-at` accepts, and the limits that its refusal gives.
- They check the exit codes, and that `--svg` never replaces an input.
- Four scripts run the built program, and check what's printed and drawn with geometry of their own:
  - test/audit.py checks printed boards, runs, blades and values against the log and the price list,
    including the section beyond a board's end. It gives the report's crosscut to `--cut-at`, and
    expects the same report.
  - test/best.py searches for a better plan than the printed one. It tries every run, but every
    crosscut only on logs up to 350 mm long. On logs of real size, it takes the printed crosscut as
    given.
  - test/drawings.py compares the SVG's boards, blades and outlines with the report and the log, to
    0.03 pixels, and the sketch to within about two characters.
  - test/dents.py gives it rounded, notched and crossed outlines, and checks each refusal, or else
    the boards, the value of each piece, its area and the outlines that are drawn.

## How long it takes
On four cores, a log of 20 sections takes about 0.1 s, and one of 600 detailed sections about 3 s.
With eight stock lengths, 50 sections take under a second, 300 detailed ones 2 to 8 s, and 3,000
about a minute. The time grows with the number of lengths. `--step 1` takes about 15 times as long.

## Working on the program
The program is written in Stet. `stet prove --thorough` proves its claims, and
`stet test --thorough --scripts` runs its tests. NOTES.md has the rules that it has to keep.

- src/main.stet reads the files and the options, and src/plans.stet makes the plan. Start with the
  claims of `plans.make`, which follow the numbered rules in NOTES.md.
- Each module's tests are beside it, and share src/samples.tests and src/models.tests.
- src/main.tests and src/command/ test the whole command, with a file for each option or input. The
  reports that they expect are in src/command/reports/.
- The scripts in test/ share the code in test/support/.
