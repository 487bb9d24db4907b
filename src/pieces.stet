// Compares the sawing directions for one length of log.
import parallel
import ./directions { Direction }
import ./edging { Kerf }
import ./logs { MeasuredLog }
import ./prices { Price }
import ./runs { Run, Stock, Stretch }
import ./slabbing { Slabber }
import ./slabs { Slab }
import ./units { Position }
import ./wood { Wood }

// What the mill sells, and how it can saw. With no stock, every board runs its piece's whole
// length.
pub data Mill { prices: List<Price>, kerf: Kerf, directions: List<Direction>, stock: Stock? = none }
  where directions.size > 0

// Whether a slab of the piece between two positions may have this run.
pub spec fn Mill.allows(self, run: Run, from: Int, to: Int) -> Bool {
  if @stock is some(stock) { return stock.allows(run, from, to) }
  run.from == from and run.to == to and run.length == to - from
}

// The runs to try in a piece, whose sections share `wood`. A tie goes to the first.
fn Mill.stretches(
  self,
  log: MeasuredLog,
  from: Position,
  to: Position,
  wood: Wood,
) -> List<Stretch> {
  claim every stretch in result { @allows(stretch.run, from, to) }

  // No run is left out, unless one that's as good is tried.
  claim every run: Run {
    if @allows(run, from, to) {
      any stretch in result { stretch.run.stands_in_for(run, log) }
    }
  }

  claim if @stock is none {
    every stretch in result { stretch.wood == wood }
  }

  stock = @stock else return [Stretch { run: Run.whole(from, to), wood }]
  runs.stretches(log, stock.early_runs(log, from, to))
}

pub data Sawing { direction: Direction, slabs: List<Slab> }

pub fn Sawing.value(self) -> Int {
  claim result == slabs.worth(@slabs)

  @slabs.sum(slab => slab.value())
}

pub fn Sawing.board_count(self) -> Int { @slabs.sum(slab => slab.boards.size) }

// `wood` is what all of the piece's sections share. `tried` has a sawing for each direction.
pub data Piece {
  from: Position,
  to: Position,
  wood: Wood,
  is_docked: Bool,  // Whether its slabs are cut to stock lengths.
  best: Sawing,
  tried: List<Sawing>,
} where from <= to

pub fn Piece.value(self) -> Int { @best.value() }

// Whether the boards are a blade apart, each has the best price that its size and length earn, and
// each slab has a run that the mill allows.
pub spec fn Piece.suits(self, mill: Mill) -> Bool {
  slabs.are_spaced(@best.slabs, mill.kerf)
    and slabs.have_best_prices(@best.slabs, mill.prices)
    and every slab in @best.slabs { mill.allows(slab.run, @from, @to) }
}

// Whether no slabs and boards, in any of the mill's directions, are worth more than the piece's. It
// takes the wood along each run as given, and how wide `Profile` finds that to be at each height.
pub spec fn Piece.is_unbeaten(self, log: MeasuredLog, mill: Mill) -> Bool {
  every direction in mill.directions { @is_unbeaten_in(direction, log, mill) }
}

spec fn Piece.is_unbeaten_in(self, direction: Direction, log: MeasuredLog, mill: Mill) -> Bool {
  stretches = mill.stretches(log, @from, @to, @wood)
  every rival: List<Slab> {
    if slabs.could_be_sawn(rival, stretches, direction, mill.prices, mill.kerf) {
      slabs.worth(rival) <= slabs.worth(@best.slabs)
    }
  }
}

// Saws the wood in each direction. A tie goes to the first.
pub fn saw(log: MeasuredLog, mill: Mill, from: Position, to: Position, wood: Wood) -> Piece {
  require from <= to
  claim result.from == from and result.to == to and result.suits(mill)
  claim result.tried.map(sawing => sawing.direction) == mill.directions
  claim every sawing in result.tried { sawing.value() <= result.value() }
  claim result.wood == wood and result.is_unbeaten(log, mill)

  slabber = Slabber(mill.stretches(log, from, to, wood), mill.prices, mill.kerf)
  tried =
    parallel.map(mill.directions, direction => Sawing { direction, slabs: slabber.saw(direction) })
  best = tried.max_by(sawing => sawing.value()) else panic("a mill has a direction")
  Piece { from, to, wood, is_docked: mill.stock is not none, best, tried }
}
