// Where along the log a slab's boards lie.
import parallel
import ./intersections { Blocks }
import ./logs { MeasuredLog }
import ./prices { Length }
import ./units { Position }
import ./wood { Wood }

// Every board of a slab goes from `from` to `to`, and is sold as `length` long.
pub data Run { from: Position, to: Position, length: Length }

pub fn Run.whole(from: Position, to: Position) -> Run { Run { from, to, length: to - from } }

// A run, and the wood that its boards have to be in.
pub data Stretch { run: Run, wood: Wood }

// The lengths that boards are sold in, longest first. A run is one of them plus the trim.
pub type Stock { pub readonly lengths: List<Length>, pub readonly trim: Length }

pub fn Stock.new(take lengths: List<Length>, trim: Length) -> Stock {
  claim result.trim == trim
  claim every length: Length { result.lengths.has(length) == (old lengths).has(length) }

  lengths.sort_by(length => -length)
  lengths.dedup()
  Stock { lengths, trim }
}

// Whether the run is a stock length plus the trim, and lies between the two positions.
pub spec fn Stock.allows(self, run: Run, from: Int, to: Int) -> Bool {
  @lengths.has(run.length)
    and run.to - run.from == run.length + @trim
    and from <= run.from
    and run.to <= to
}

// Whether the run is the other one slid back, without passing a section or leaving one behind. It's
// as long, and has to fit no section that the other doesn't.
pub spec fn Run.stands_in_for(self, other: Run, log: MeasuredLog) -> Bool {
  @length == other.length
    and @from <= other.from
    and @to <= other.to
    and every section in log.sections { not (@from < section.position <= other.from) }
}

// The runs that are worth trying between two positions, longest first and then earliest first. Any
// other could slide back to a section, or to `from`, and have no more sections to fit.
pub fn Stock.early_runs(self, log: MeasuredLog, from: Position, to: Position) -> List<Run> {
  claim every run in result { @allows(run, from, to) }
  claim every run: Run {
    if @allows(run, from, to) {
      any tried in result { tried.stands_in_for(run, log) }
    }
  }

  starts = [from] + log.sections.map(section => section.position).filter(at => at > from)
  var found = List<Run>()
  for i, length in @lengths {
    invariant every done in @lengths[..i] { has_runs(found, starts, done, @trim, to) }

    for start in starts {
      end = start + length + @trim
      if end <= to { found.push(Run { from: start, to: end, length }) }
    }
  }

  prove every run: Run {
    if @allows(run, from, to) {
      any tried in found { tried.stands_in_for(run, log) }
    }
  } by {
    // The run slides back to the latest start that isn't after its own.
    if starts.filter(start => start <= run.from).max() is some(start) {
      prove every section in log.sections {
        section.position <= from or starts.has(section.position)
      }

      prove Run { from: start, to: start + run.length + @trim, length: run.length }.stands_in_for(
        run, log,
      )
    }
  }

  found
}

// Whether there's a run of this length from each start that leaves room for one.
spec fn has_runs(
  runs: [Run],
  starts: [Position],
  length: Length,
  trim: Length,
  to: Position,
) -> Bool {
  every from in starts {
    if from + length + trim <= to { runs.has(Run { from, to: from + length + trim, length }) }
  }
}

// The runs that end at a section. Any other could slide on to one, and have no more sections to
// fit.
pub fn Stock.late_runs(self, log: MeasuredLog) -> List<Run> {
  var found = List<Run>()
  for length in @lengths {
    for section in log.sections {
      start = section.position - length - @trim
      if start >= log.start() {
        found.push(Run { from: start, to: section.position, length })
      }
    }
  }

  found
}

// Finds the wood along each run.
pub fn stretches(log: MeasuredLog, runs: [Run]) -> List<Stretch> {
  claim result.size == runs.size and every i, run in runs { result[i].run == run }

  blocks = Blocks(log)
  parallel.map(runs, run => Stretch { run, wood: blocks.between(log, run.from, run.to) })
}
