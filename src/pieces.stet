// Compares the sawing directions for one length of log.
import parallel
import ./directions { Direction }
import ./edging { Kerf }
import ./prices { Price }
import ./runs { Run, Stretch }
import ./slabbing { Slab, Slabber }
import ./units { Position }
import ./wood { Wood }

// What the mill sells, and how it can saw.
pub data Mill { prices: List<Price>, kerf: Kerf, directions: List<Direction> }
  where directions.size > 0

pub data Sawing { direction: Direction, slabs: List<Slab> }

pub fn Sawing.value(self) -> Int {
  claim result == slabbing.worth(@slabs)

  @slabs.sum(slab => slab.value())
}

pub fn Sawing.board_count(self) -> Int { @slabs.sum(slab => slab.boards.size) }

// Every board of a piece runs its whole length. `tried` has a sawing for each direction.
pub data Piece { from: Position, to: Position, wood: Wood, best: Sawing, tried: List<Sawing> }
  where from <= to

pub fn Piece.value(self) -> Int { @best.value() }

// Whether the boards are a blade apart, and each has the best price that its size and length earn.
pub spec fn Piece.suits(self, mill: Mill) -> Bool {
  slabbing.are_spaced(@best.slabs, mill.kerf)
    and slabbing.have_best_prices(@best.slabs, mill.prices)
    and every slab in @best.slabs { slab.run == Run.whole(@from, @to) }
}

// Whether no slabs and boards in this direction are worth more than the piece's. It takes the
// piece's wood as given, and how wide `Profile` finds that to be at each height.
pub spec fn Piece.is_unbeaten(self, mill: Mill, direction: Direction) -> Bool {
  stretches = [Stretch { run: Run.whole(@from, @to), wood: @wood }]
  every rival: List<Slab> {
    if slabbing.could_be_sawn(rival, stretches, direction, mill.prices, mill.kerf) {
      slabbing.worth(rival) <= slabbing.worth(@best.slabs)
    }
  }
}

// Saws the wood in each direction. A tie goes to the first.
pub fn saw(mill: Mill, from: Position, to: Position, wood: Wood) -> Piece {
  require from <= to
  claim result.from == from and result.to == to and result.suits(mill)
  claim result.tried.map(sawing => sawing.direction) == mill.directions
  claim every sawing in result.tried { sawing.value() <= result.value() }
  claim result.wood == wood
    and every direction in mill.directions { result.is_unbeaten(mill, direction) }

  slabber = Slabber([Stretch { run: Run.whole(from, to), wood }], mill.prices, mill.kerf)
  tried =
    parallel.map(mill.directions, direction => Sawing { direction, slabs: slabber.saw(direction) })
  best = tried.max_by(sawing => sawing.value()) else panic("a mill has a direction")
  Piece { from, to, wood, best, tried }
}
