// Finds the wood that the sections along part of a log share.
//
// There are three ways, for speed. Each answers more questions than the one before, and costs more
// to prepare:
// - `whole` goes through the sections once, and keeps nothing on the way.
// - `Ends` goes through them from each end, and keeps every step. That gives both pieces of any
//   crosscut at no more cost, and the search tries two crosscuts for each section.
// - `Blocks` keeps each section's wood many times over. That gives a run that's anywhere in the log
//   with one more intersection, and there's a run to try for each section and stock length.
import parallel
import ./logs { MeasuredLog, Section }
import ./units { Position }
import ./wood { Wood }

pub fn whole(log: MeasuredLog) -> Wood {
  var wood = Wood.everywhere()
  for section in log.sections { wood.keep_inside(section.outline) }
  wood
}

// For each section, the wood that runs from the log's start to it, and from it to the log's end.
pub type Ends { up_to: List<Wood>, onward: List<Wood> }

pub fn Ends.new(log: MeasuredLog) -> Ends {
  Ends {
    up_to: running_wood(log.sections),
    onward: running_wood(log.sections.reversed()).reversed(),
  }
}

fn running_wood(sections: [Section]) -> List<Wood> {
  var wood = Wood.everywhere(), found = List<Wood>()
  for section in sections {
    wood.keep_inside(section.outline)
    found.push(wood)
  }

  found
}

pub fn Ends.before(self, log: MeasuredLog, to: Position) -> read Wood {
  @up_to[log.last_limiting(to)]
}

pub fn Ends.after(self, log: MeasuredLog, from: Position) -> read Wood {
  @onward[log.first_limiting(from)]
}

// The wood of each section, of each two in a row, of each four, and so on. Any sections in a row
// are covered by two of these blocks, which may overlap.
pub type Blocks { levels: List<List<Wood>> }

pub fn Blocks.new(log: MeasuredLog) -> Blocks {
  var levels: List<List<Wood>> = [parallel.map(log.sections, section => Wood.of(section.outline))]
  while 1 << levels.size <= log.sections.size {
    (halves, half) = (levels[levels.size - 1], 1 << (levels.size - 1))
    doubled = parallel.filled_by(halves.size - half, i => halves[i].shared_with(halves[i + half]))
    levels.push(doubled)
  }

  Blocks { levels }
}

pub fn Blocks.between(self, log: MeasuredLog, from: Position, to: Position) -> Wood {
  (first, end) = (log.first_limiting(from), log.last_limiting(to) + 1)
  var level = 0
  while 2 << level <= end - first { level += 1 }
  @levels[level][first].shared_with(@levels[level][end - (1 << level)])
}
