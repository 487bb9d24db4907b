// Cuts the log across, at the best place or a given one, into two pieces that are sawn separately.
import parallel
import ./edging { Kerf }
import ./intersections { Ends }
import ./logs { MeasuredLog }
import ./pieces { Mill, Piece }
import ./runs { Run, Stock }
import ./slabbing { Slabber }
import ./units { Position }

pub data Crosscut { first: Piece, second: Piece }

pub fn Crosscut.value(self) -> Int { @first.value() + @second.value() }

// Whether both pieces have some length, and they and the blade between them make up the log.
pub spec fn Crosscut.divides(self, log: MeasuredLog, kerf: Int) -> Bool {
  log.start() == @first.from < @first.to
    and @first.to + kerf == @second.from
    and @second.from < @second.to == log.end()
}

// Where the log may be cut. The first piece ends at the position.
pub type Place = nowhere | anywhere | only_at(Position)

// Whether the log is long enough for the blade and two pieces, each at least a tenth long.
pub spec fn can_be_cut(log: MeasuredLog, kerf: Int) -> Bool {
  log.end() - log.start() >= 1 + kerf + 1
}

// The earliest and the latest position that leave both pieces some length, if any does.
pub fn allowed_range(log: MeasuredLog, kerf: Kerf) -> (Int, Int)? {
  (earliest, latest) = (log.start() + 1, log.end() - kerf - 1)
  if earliest <= latest { (earliest, latest) } else { none }
}

// Ends the first piece at the position, and tries no other place.
pub fn given(log: MeasuredLog, mill: Mill, at: Position) -> Crosscut {
  require log.start() < at < log.end() - mill.kerf
  claim result.first.to == at and result.divides(log, mill.kerf)
  claim result.first.suits(mill) and result.second.suits(mill)
  claim result.first.is_unbeaten(log, mill) and result.second.is_unbeaten(log, mill)

  cut_at(at, log, Ends(log), mill)
}

// Returns none if the log is too short to leave two pieces. A tie goes to the earliest cut.
pub fn best(log: MeasuredLog, mill: Mill) -> Crosscut? {
  claim if result is some(cut) {
    cut.divides(log, mill.kerf) and cut.first.suits(mill) and cut.second.suits(mill)
  }

  claim if result is some(cut) {
    cut.first.is_unbeaten(log, mill) and cut.second.is_unbeaten(log, mill)
  }

  claim (result is not none) == can_be_cut(log, mill.kerf)
  claim if result is some(cut) { cut == given(log, mill, cut.first.to) }

  (earliest, latest) = try allowed_range(log, mill.kerf)
  ends = Ends(log)
  at = try if mill.stock is some(stock) {
    best_position_with_stock(log, mill, stock, earliest, latest)
  } else {
    best_position(log, ends, mill, earliest, latest)
  }

  cut_at(at, log, ends, mill)
}

fn best_position(log: MeasuredLog, ends: Ends, mill: Mill, earliest: Int, latest: Int) -> Int? {
  positions = candidates(log, mill, earliest, latest)
  values = parallel.map(positions, at => cut_at(at, log, ends, mill).value())
  positions[try values.find_max_by(value => value)]
}

// As the cut moves along the log, the second piece can only lose value, and the first only gains
// where another run comes to fit. So the search only has to try `earliest`, and the end of each
// such run.
fn best_position_with_stock(
  log: MeasuredLog,
  mill: Mill,
  stock: Stock,
  earliest: Int,
  latest: Int,
) -> Int? {
  early = stock.early_runs(log, log.start(), log.end()).sorted_by(run => run.to)
  late = stock.late_runs(log).sorted_by(run => -run.from)
  (first_values, second_values) =
    (running_values(log, mill, early), running_values(log, mill, late))

  var positions: List<Int> = [earliest]
  for run in early { positions.push(run.to) }
  positions.retain(at => earliest <= at <= latest)
  try positions.max_by(at => {
    first_values[early.partition_point(run => run.to <= at)]
      + second_values[late.partition_point(run => run.from >= at + mill.kerf)]
  })
}

// What a piece is worth in its best direction if it holds none of the runs, just the first, the
// first two, and so on.
fn running_values(log: MeasuredLog, mill: Mill, in_order: [Run]) -> List<Int> {
  slabber = Slabber(runs.stretches(log, in_order), mill.prices, mill.kerf)
  by_direction = parallel.map(mill.directions, direction => slabber.running_values(direction))
  List.filled_by(in_order.size + 1, count => {
    by_direction.map(values => values[count]).max() else panic("a mill has a direction")
  })
}

// The positions where the first piece might best end. Between two of them, neither piece passes a
// section or a price's minimum length. So each way of sawing them changes value at a steady rate,
// and is worth most at one end, apart from the rounding of each board to a cent.
fn candidates(log: MeasuredLog, mill: Mill, earliest: Int, latest: Int) -> List<Int> {
  claim every at in result { earliest <= at <= latest }
  claim if earliest <= latest { result.has(earliest) }

  var positions: List<Int> = [earliest, latest]
  for section in log.sections {
    invariant positions.has(earliest)

    positions.extend([section.position - mill.kerf, section.position])
  }

  for price in mill.prices {
    positions.extend([log.start() + price.min_length, log.end() - price.min_length - mill.kerf])
  }

  positions.retain(at => earliest <= at <= latest)
  positions.sort()
  positions.dedup()
  positions
}

fn cut_at(at: Position, log: MeasuredLog, ends: Ends, mill: Mill) -> Crosscut {
  resume = at + mill.kerf
  Crosscut {
    first: pieces.saw(log, mill, log.start(), at, ends.before(log, at)),
    second: pieces.saw(log, mill, resume, log.end(), ends.after(log, resume)),
  }
}
