// Makes the plan for a whole log.
import ./crosscuts { Crosscut, Place }
import ./fit
import ./intersections
import ./logs { MeasuredLog }
import ./pieces { Mill, Piece }
import ./slabbing

// The best way found to saw the log whole, and the best way found to cut it in two at `place`.
pub data Plan { whole: Piece, place: Place, crosscut: Crosscut? }

// The crosscut, if it's worth making.
pub fn Plan.chosen_crosscut(self) -> read Crosscut? {
  if @crosscut is some(cut) and cut.value() > @whole.value() { cut } else { none }
}

// The pieces to saw, in order along the log.
pub fn Plan.pieces(self) -> List<Piece> {
  if @chosen_crosscut() is some(cut) { [cut.first, cut.second] } else { [@whole] }
}

pub fn Plan.value(self) -> Int { @pieces().sum(piece => piece.value()) }

pub fn make(log: MeasuredLog, mill: Mill, place: Place) -> Plan {
  // Every board is inside the log. Boards are a blade apart, and get the best listed price.
  claim every piece in result.pieces() {
    every slab in piece.best.slabs { fit.stays_inside(log.sections, piece.best.direction, slab) }
  }

  claim every piece in result.pieces() { piece.suits(mill) }

  // No board reaches into the crosscut or off the log, or is sold as longer than it's sawn.
  claim every piece in result.pieces() {
    every slab in piece.best.slabs {
      log.start() <= piece.from <= slab.run.from
        and slab.run.from + slab.run.length <= slab.run.to <= piece.to <= log.end()
    }
  }

  // Every direction is tried at full length, and the plan is never worth less than one of those.
  claim result.whole.from == log.start() and result.whole.to == log.end()
  claim result.whole.tried.map(sawing => sawing.direction) == mill.directions
  claim every sawing in result.whole.tried { sawing.value() <= result.value() }

  // No piece could be sawn better in any of the directions, and nor could the whole log.
  claim every direction in mill.directions {
    result.whole.is_unbeaten(log, mill, direction)
      and every piece in result.pieces() { piece.is_unbeaten(log, mill, direction) }
  }

  // The log is left whole unless one cut, a blade wide, is allowed and beats all of those.
  claim result.pieces() == [result.whole]
    or (result.pieces() is [first, second]
      and place != :nowhere
      and Crosscut { first, second }.divides(log, mill.kerf)
      and every sawing in result.whole.tried { sawing.value() < first.value() + second.value() })

  // The same in terms of the boards themselves: shortening the log never loses money or breaks
  // even.
  claim result.value() == result.pieces().sum(piece => slabbing.worth(piece.best.slabs))
  claim result.pieces().size == 1 or result.value() > slabbing.worth(result.whole.best.slabs)

  // Even a crosscut that's only priced leaves two pieces, and is what its position would give.
  claim if result.crosscut is some(cut) {
    cut.divides(log, mill.kerf) and cut == crosscuts.given(log, mill, cut.first.to)
  }

  // If a crosscut is allowed and there's room for the blade and a tenth on each side, one is tried,
  // and the plan is worth at least that.
  claim result.place == place
  claim (result.crosscut is not none)
    == (place != :nowhere and crosscuts.can_be_cut(log, mill.kerf))
  claim if result.crosscut is some(cut) { cut.value() <= result.value() }

  // If a position is given, the cut that's tried is there. Its pieces couldn't be sawn better, even
  // if the log is then left whole.
  claim if place is :only_at(at) {
    result.crosscut is some(cut) and cut.first.to == at and every direction in mill.directions {
      cut.first.is_unbeaten(log, mill, direction) and cut.second.is_unbeaten(log, mill, direction)
    }
  }

  // No piece then ends or begins anywhere else, apart from at the log's own ends.
  claim if place is :only_at(at) {
    every piece in result.pieces() {
      (piece.from == log.start() or piece.from == at + mill.kerf)
        and (piece.to == at or piece.to == log.end())
    }
  }

  plan = Plan {
    whole: pieces.saw(log, mill, log.start(), log.end(), intersections.whole(log)),
    place,
    crosscut: match place {
      :nowhere => none
      :anywhere => crosscuts.best(log, mill)
      :only_at(at) => crosscuts.given(log, mill, at)
    },
  }

  for piece in plan.pieces() {
    for slab in piece.best.slabs {
      if not fit.check(log.sections, piece.best.direction, slab) {
        panic("the search put a board outside the log")
      }
    }
  }

  plan
}
