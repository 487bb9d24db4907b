import ./directions { Degrees, Direction }
import ./models { outlines_along }
import ./profiles { Profile }
import ./samples { Shape, UpTo, common_wood, log_of, rectangle, short_log }

test "runs begin at the piece's start or at a section, and the longest come first" {
  log = log_of([0, 100, 250, 400].map(position => (position, rectangle(0, 0, 9, 9))))
  runs = Stock([140, 290, 140, 1000], 10).early_runs(log, 50, 400)
  expect runs.map(run => [run.from, run.to, run.length])
    == [[50, 350, 290], [100, 400, 290], [50, 200, 140], [100, 250, 140], [250, 400, 140]]
}

test "a run has no wood if any two of its sections share none" {
  (here, there) = (rectangle(0, 0, 9, 9), rectangle(20, 0, 29, 9))
  odd_one = each(0..6)
  log = log_of(List.filled_by(6, i => (i, if i == odd_one { there } else { here })))
  expect stretches(log, [Run.whole(0, 5)])[0].wood.sides.is_empty()
}

test "a run's wood is what its sections share, with the one beyond each end" (
  sections: [(UpTo<7>, Shape); 9],
  degrees: Degrees,
) {
  (log, direction) = (short_log(sections, 1), Direction(degrees))
  var runs = List<Run>()
  for from in log.start()..log.end() {
    for to in from + 1..=log.end() { runs.push(Run.whole(from, to)) }
  }

  for i, stretch in stretches(log, runs) {
    expect stretch.run == runs[i]
    wood = common_wood(outlines_along(log, runs[i].from, runs[i].to))
    expect Profile(stretch.wood, direction) == Profile(wood, direction)
  }
}
