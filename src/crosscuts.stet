// Finds the best place to cut the log across, into two pieces that are then sawn separately.
import parallel
import ./logs { MeasuredLog, Section }
import ./pieces { Mill, Piece }
import ./units { Position }
import ./wood { Wood }

pub data Crosscut { first: Piece, second: Piece }

pub fn Crosscut.value(self) -> Int { @first.value() + @second.value() }

// Whether the two pieces and the blade between them make up the log.
pub spec fn Crosscut.divides(self, log: MeasuredLog, kerf: Int) -> Bool {
  @first.from == log.start() and @first.to + kerf == @second.from and @second.to == log.end()
}

// Returns none if the log is shorter than the blade is wide. A tie goes to the earliest cut.
pub fn best(log: MeasuredLog, mill: Mill) -> Crosscut? {
  claim if result is some(cut) {
    cut.divides(log, mill.kerf) and cut.first.suits(mill) and cut.second.suits(mill)
  }

  claim if result is some(cut) {
    every direction in mill.directions {
      cut.first.is_unbeaten(log, mill, direction) and cut.second.is_unbeaten(log, mill, direction)
    }
  }

  claim (result is none) == (log.end() - log.start() < mill.kerf)

  ends = Ends(log.sections)
  positions = candidates(log, mill)
  values = parallel.map(positions, at => cut_at(at, log, ends, mill).value())
  cut_at(positions[try values.find_max_by(value => value)], log, ends, mill)
}

// The positions where the first piece might best end. Between two of them, neither piece passes a
// section or a price's minimum length. So each way of sawing them changes value at a steady rate,
// and is worth most at one end, apart from the rounding of each board to a cent.
fn candidates(log: MeasuredLog, mill: Mill) -> List<Int> {
  claim every at in result { log.start() <= at <= log.end() - mill.kerf }
  claim if log.start() <= log.end() - mill.kerf { result.has(log.start()) }

  var positions = List<Int>()
  for i, section in log.sections {
    invariant i == 0 or positions.has(log.start())

    positions.extend([section.position - mill.kerf, section.position])
  }

  for price in mill.prices {
    invariant positions.has(log.start())

    positions.extend([log.start() + price.min_length, log.end() - price.min_length - mill.kerf])
  }

  positions.retain(at => log.start() <= at <= log.end() - mill.kerf)
  positions.sort()
  positions.dedup()
  positions
}

// For each section, the wood that runs from the log's start to it, and from it to the log's end.
data Ends { up_to: List<Wood>, onward: List<Wood> }

fn Ends.new(sections: [Section]) -> Ends {
  Ends { up_to: running_wood(sections), onward: running_wood(sections.reversed()).reversed() }
}

fn running_wood(sections: [Section]) -> List<Wood> {
  var wood = Wood.everywhere(), found = List<Wood>()
  for section in sections {
    wood.keep_inside(section.outline)
    found.push(wood)
  }

  found
}

fn cut_at(at: Position, log: MeasuredLog, ends: Ends, mill: Mill) -> Crosscut {
  resume = at + mill.kerf
  Crosscut {
    first: pieces.saw(log, mill, log.start(), at, ends.up_to[log.last_limiting(at)]),
    second: pieces.saw(log, mill, resume, log.end(), ends.onward[log.first_limiting(resume)]),
  }
}
