import ./directions { Direction }
import ./prices { Offer }
import ./samples { common_wood, rectangle }

// Tries wood that's between two heights, for boards that are 10 thick and 20 wide.
fn Yields.try_wood(edit self, source: Int, bottom: Int, top: Int, width: Int, value: Int) {
  profile = Profile(common_wood([rectangle(0, bottom, width, top)]), Direction(0))
  @try_run(source, profile, [Edger(10, [Offer { thickness: 10, width: 20, value }], 0, width)])
}

test "each height has the value of its best run, and a tie goes to the first" {
  var yields = Yields([10], -3, 17)
  yields.try_wood(1, bottom: -2, top: 10, width: 20, value: 6)
  yields.try_wood(2, bottom: 0, top: 12, width: 40, value: 3)
  yields.try_wood(3, bottom: -1, top: 9, width: 20, value: 7)
  yields.try_wood(4, bottom: -3, top: 13, width: 19, value: 9)
  rows = yields.columns[0].rows
  expect rows[1..6].map(row => (row.value, row.source)) == [(6, 1), (7, 3), (6, 1), (6, 2), (6, 2)]
  expect rows[0].value == 0 and rows[6..].all(row => row.value == 0)
}

test "wood that's thinner than a slab, or none at all, yields nothing" {
  var yields = Yields([10], 100, 10)
  yields.try_wood(1, bottom: 100, top: 109, width: 20, value: 6)
  apart = common_wood([rectangle(0, 0, 1, 1), rectangle(5, 5, 6, 6)])
  yields.try_run(2, Profile(apart, Direction(0)), [Edger(10, [], 0, 0)])
  expect yields == Yields([10], 100, 10)
}
