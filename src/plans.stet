// Makes the plan for a whole log.
import ./fit
import ./logs { MeasuredLog }
import ./pieces { Mill, Piece }
import ./wood { Wood }

pub data Plan { whole: Piece }

// The pieces to saw, in order along the log.
pub fn Plan.pieces(self) -> List<Piece> { [@whole] }

pub fn Plan.value(self) -> Int { @whole.value() }

pub fn make(log: MeasuredLog, mill: Mill) -> Plan {
  claim every piece in result.pieces() {
    fit.stay_inside(log.sections, piece.from, piece.to, piece.best.direction, piece.best.slabs)
  }

  claim every piece in result.pieces() { piece.suits(mill) }
  claim result.whole.from == log.start() and result.whole.to == log.end()
  claim every sawing in result.whole.tried { sawing.value() <= result.value() }

  var wood = Wood.everywhere()
  for section in log.sections { wood.keep_inside(section.outline) }
  plan = Plan { whole: pieces.saw(mill, log.start(), log.end(), wood) }
  for piece in plan.pieces() {
    if not fit.check(log.sections, piece.from, piece.to, piece.best.direction, piece.best.slabs) {
      panic("the search put a board outside the log")
    }
  }

  plan
}
