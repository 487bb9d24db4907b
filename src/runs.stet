// Where along the log a slab's boards lie.
import ./prices { Length }
import ./units { Position }
import ./wood { Wood }

// Every board of a slab goes from `from` to `to`, and is sold as `length` long.
pub data Run { from: Position, to: Position, length: Length }

pub fn Run.whole(from: Position, to: Position) -> Run { Run { from, to, length: to - from } }

// A run, and the wood that its boards have to be in.
pub data Stretch { run: Run, wood: Wood }
