import ./directions { Degrees }
import ./models { expect_centered, model_edging, outlines_along, reach, wood_across }
import ./prices { Length, Offer }
import ./profiles { Span }
import ./samples { Shape, UpTo, common_wood, log_of, rectangle, short_log }

// The run and the boards of the one slab in a 2 m log that's twice as wide in its second half.
fn docked_from_step(lengths: List<Length>, narrow_price: Int, wide_price: Int) -> (Run, List<Int>) {
  (narrow, wide) = (rectangle(0, 0, 50, 10), rectangle(0, 0, 100, 10))
  log = log_of([(0, narrow), (10_000, wide), (20_000, wide)])
  price_list = [
    Price { thickness: 10, width: 50, min_length: 1, cents_per_meter: narrow_price },
    Price { thickness: 10, width: 100, min_length: 1, cents_per_meter: wide_price },
  ]

  mill = Mill { prices: price_list, kerf: 3, directions: [Direction(0)], stock: Stock(lengths, 0) }
  slab = saw(log, mill, 0, 20_000, common_wood([narrow])).best.slabs[0]
  (slab.run, slab.boards.map(board => Int(board.width)))
}

test "a slab's tie goes to the longest length or the earliest start before the widest board" {
  expect docked_from_step([10_000, 20_000], 100, 200) == (Run.whole(0, 20_000), [50])
  expect docked_from_step([10_000, 20_000], 100, 201) == (Run.whole(10_000, 20_000), [100])
  expect docked_from_step([10_000], 100, 100) == (Run.whole(0, 10_000), [50])
}

// A slow model of docking, which tries a run at every tenth of the piece. It only asks the outlines
// what's wood. For each run, it has the points that are wood at each height.
data Model { mill: Mill, runs: List<(Run, List<List<Int>>)> }

// The runs are in order of preference.
fn Model.new(log: MeasuredLog, mill: Mill, lengths: [Int], trim: Int, from: Int, to: Int) -> Model {
  var runs = List<(Run, List<List<Int>>)>()
  for length in lengths.sorted().reversed() {
    for start in from..=to - length - trim {
      run = Run { from: start, to: start + length + trim, length }
      outlines = outlines_along(log, run.from, run.to)
      if runs.last() is some((last, rows)) and outlines_along(log, last.from, last.to) == outlines {
        runs.push((run, rows))
        continue
      }

      rows = List.filled_by(2 * reach, i => wood_across(outlines, mill.directions[0], i - reach))
      runs.push((run, rows))
    }
  }

  Model { mill, runs }
}

fn model_room(rows: [List<Int>], bottom: Int, thickness: Int) -> Span? {
  (lower, upper) = (try rows.get(bottom + reach), try rows.get(bottom + thickness + reach))
  Span {
    left: max(try lower.first(), try upper.first()),
    right: min(try lower.last(), try upper.last()),
  }
}

data Docked { value: Int, run: Run, widths: List<Int> }

// The best that a slab can do where it lies.
fn Model.dock(self, bottom: Int, thickness: Int) -> Docked? {
  var best: Docked? = none
  for (run, rows) in @runs {
    room = model_room(rows, bottom, thickness) else continue
    offers = @mill.prices
      .filter(price => price.thickness == thickness and price.min_length <= run.length)
      .map(price => Offer {
        thickness,
        width: price.width,
        value: price.cents_per_meter * run.length / 10_000,
      })
      .filter(offer => offer.value > 0)

    (value, widths) = model_edging(offers, room.width(), @mill.kerf)
    if value > (best?.value else 0) { best = Docked { value, run, widths } }
  }

  best
}

fn Model.value(self) -> Int {
  var above = List.filled(4 * reach, 0)
  for row in reverse 0..2 * reach {
    above[row] = above[row + 1]
    for thickness in Set.of(@mill.prices.map(price => price.thickness)) {
      docked = @dock(row - reach, thickness) else continue
      above[row] = max(above[row], docked.value + above[row + thickness + @mill.kerf])
    }
  }

  above[0]
}

// What's left and right of the slab's boards in its own run, if it were lifted.
fn Model.spare(self, slab: Slab, lift: Int) -> (Int, Int)? {
  (_, rows) = try @runs.first_where(((run, _)) => run == slab.run)
  room = try model_room(rows, slab.bottom + lift, slab.thickness)
  (slab.boards[0].left - room.left, room.right - slab.boards[slab.boards.size - 1].right())
}

test "slabs are docked for the most value, with ties and spare wood as the rules say" (
  sections: [(UpTo<7>, Shape); 5],
  degrees: Degrees,
  sizes: [(UpTo<3>, UpTo<3>, UpTo<3>, UpTo<3>); 3],
  extra_lengths: [UpTo<7>; 3],
  trim: UpTo<3>,
  kerf: UpTo<3>,
  start: UpTo<3>,
  shortfall: UpTo<3>,
) {
  log = short_log(sections, 2)
  from = log.start() + start
  to = max(from, log.end() - shortfall)

  // Prices are so low that rounding often makes two lengths worth the same.
  price_list = sizes.map(((thickness, width, length, price)) => Price {
    thickness: 10 + thickness / 2 * 5,
    width: 13 + 5 * width,
    min_length: 1 + length,
    cents_per_meter: 1500 * (1 + price),
  })

  lengths: List<Int> = extra_lengths.map(extra => 2 + extra)
  stock = Stock(lengths.map(length => length), trim)
  mill = Mill { prices: price_list, kerf, directions: [Direction(degrees)], stock }
  model = Model(log, mill, lengths, trim, from, to)
  piece = saw(log, mill, from, to, common_wood(outlines_along(log, from, to)))
  expect piece.value() == model.value()
  slabs = piece.best.slabs
  for slab in slabs {
    widths = slab.boards.map(board => Int(board.width))
    expect model.dock(slab.bottom, slab.thickness)
      == Docked { value: slab.value(), run: slab.run, widths }
    expect model.spare(slab, 0) is some((left, right)) and left >= 0 and 0 <= right - left <= 1
  }

  if slabs.is_empty() { return }
  expect_centered(lift => {
    slabs.all(slab => model.spare(slab, lift) is some((left, right)) and left + right >= 0)
  })
}
