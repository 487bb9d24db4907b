// Makes the plan for a whole log.
import ./crosscuts { Crosscut, Place }
import ./fit
import ./intersections
import ./logs { MeasuredLog }
import ./pieces { Mill, Piece }
import ./slabs

// The best way found to saw the log whole, and the best way found to cut it in two at `place`.
pub data Plan { whole: Piece, place: Place, crosscut: Crosscut? }

// The crosscut, if it's worth making.
pub fn Plan.chosen_crosscut(self) -> read Crosscut? {
  if @crosscut is some(cut) and cut.value() > @whole.value() { cut } else { none }
}

// The pieces to saw, in order along the log.
pub fn Plan.pieces(self) -> List<Piece> {
  if @chosen_crosscut() is some(cut) { [cut.first, cut.second] } else { [@whole] }
}

pub fn Plan.value(self) -> Int {
  // A plan is worth what its boards are.
  claim result == @pieces().sum(piece => slabs.worth(piece.best.slabs))

  @pieces().sum(piece => piece.value())
}

// The claims follow the numbered rules in NOTES.md. `blades.heights` claims rule 5.
pub fn make(log: MeasuredLog, mill: Mill, place: Place) -> Plan {
  // Rule 1: every board is inside the log. None reaches into the crosscut or off an end, or is sold
  // as longer than it's sawn.
  claim every piece in result.pieces() {
    every slab in piece.best.slabs {
      fit.stays_inside(log.sections, piece.best.direction, slab)
        and log.start() <= piece.from <= slab.run.from
        and slab.run.from + slab.run.length <= slab.run.to <= piece.to <= log.end()
    }
  }

  // Rules 2 and 4: a piece's boards are a blade apart, and get the best listed price.
  claim every piece in result.pieces() { piece.suits(mill) }

  // Rule 3: every direction is tried at full length, and the plan is never worth less than one of
  // those. It's the whole log, unless the crosscut's two pieces beat them all.
  claim result.whole.from == log.start() and result.whole.to == log.end()
  claim result.whole.tried.map(sawing => sawing.direction) == mill.directions
  claim every sawing in result.whole.tried { sawing.value() <= result.value() }
  claim result.pieces() == [result.whole]
    or (result.crosscut is some(cut)
      and result.pieces() == [cut.first, cut.second]
      and result.value() > slabs.worth(result.whole.best.slabs)
      and every sawing in result.whole.tried { sawing.value() < result.value() })

  // Rule 3, on where: a crosscut is tried just if one is allowed and there's room for it, and the
  // plan is worth at least that. If a position is given, it's there.
  claim result.place == place
  claim if result.crosscut is some(cut) { cut.value() <= result.value() }
  claim (result.crosscut is not none)
    == (place != :nowhere and crosscuts.can_be_cut(log, mill.kerf))
  claim if place is :only_at(at) { result.crosscut is some(cut) and cut.first.to == at }

  // Rule 6: no piece could be sawn better in any of the directions, and nor could the whole log.
  // That goes for the pieces of a given cut too, even if it isn't made.
  claim result.whole.is_unbeaten(log, mill)
    and every piece in result.pieces() { piece.is_unbeaten(log, mill) }
  claim if place is :only_at(_) and result.crosscut is some(cut) {
    cut.first.is_unbeaten(log, mill) and cut.second.is_unbeaten(log, mill)
  }

  // Rules 2 and 7: made or only priced, a crosscut leaves two pieces that are a blade apart, and is
  // what its position would give.
  claim if result.crosscut is some(cut) {
    cut.divides(log, mill.kerf) and cut == crosscuts.given(log, mill, cut.first.to)
  }

  plan = Plan {
    whole: pieces.saw(log, mill, log.start(), log.end(), intersections.whole(log)),
    place,
    crosscut: match place {
      :nowhere => none
      :anywhere => crosscuts.best(log, mill)
      :only_at(at) => crosscuts.given(log, mill, at)
    },
  }

  for piece in plan.pieces() {
    for slab in piece.best.slabs {
      if not fit.check(log.sections, piece.best.direction, slab) {
        panic("the search put a board outside the log")
      }
    }
  }

  plan
}
