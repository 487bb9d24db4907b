// Where along the log a slab's boards lie.
import parallel
import ./logs { MeasuredLog }
import ./prices { Length }
import ./units { Position }
import ./wood { Wood }

// Every board of a slab goes from `from` to `to`, and is sold as `length` long.
pub data Run { from: Position, to: Position, length: Length }

pub fn Run.whole(from: Position, to: Position) -> Run { Run { from, to, length: to - from } }

// A run, and the wood that its boards have to be in.
pub data Stretch { run: Run, wood: Wood }

// The lengths that boards are sold in, longest first. A run is one of them plus the trim.
pub type Stock { pub readonly lengths: List<Length>, pub readonly trim: Length }

pub fn Stock.new(take lengths: List<Length>, trim: Length) -> Stock {
  lengths.sort_by(length => -length)
  lengths.dedup()
  Stock { lengths, trim }
}

// Whether the run is a stock length plus the trim, and lies between the two positions.
pub spec fn Stock.allows(self, run: Run, from: Int, to: Int) -> Bool {
  @lengths.has(run.length)
    and run.to - run.from == run.length + @trim
    and from <= run.from
    and run.to <= to
}

// The runs that are worth trying between two positions, longest first and then earliest first. Any
// other could slide back to a section, or to `from`, and have no more sections to fit.
pub fn Stock.early_runs(self, log: MeasuredLog, from: Position, to: Position) -> List<Run> {
  var starts: List<Position> = [from]
  for section in log.sections {
    if section.position > from { starts.push(section.position) }
  }

  var found = List<Run>()
  for length in @lengths {
    for start in starts {
      end = start + length + @trim
      if end <= to { found.push(Run { from: start, to: end, length }) }
    }
  }

  found
}

// The runs that end at a section. Any other could slide on to one, and have no more sections to
// fit.
pub fn Stock.late_runs(self, log: MeasuredLog) -> List<Run> {
  var found = List<Run>()
  for length in @lengths {
    for section in log.sections {
      start = section.position - length - @trim
      if start >= log.start() {
        found.push(Run { from: start, to: section.position, length })
      }
    }
  }

  found
}

// Finds the wood along each run. Any sections in a row are covered by two blocks, which may
// overlap, whose size is a power of two. So the blocks of each size are only worked out once.
pub fn stretches(log: MeasuredLog, runs: [Run]) -> List<Stretch> {
  var blocks: List<List<Wood>> = [parallel.map(log.sections, section => Wood.of(section.outline))]
  while 1 << blocks.size <= log.sections.size {
    (halves, half) = (blocks[blocks.size - 1], 1 << (blocks.size - 1))
    doubled = parallel.filled_by(halves.size - half, i => halves[i].shared_with(halves[i + half]))
    blocks.push(doubled)
  }

  parallel.map(runs, run => {
    (first, end) = (log.first_limiting(run.from), log.last_limiting(run.to) + 1)
    var level = 0
    while 2 << level <= end - first { level += 1 }
    Stretch { run, wood: blocks[level][first].shared_with(blocks[level][end - (1 << level)]) }
  })
}
