import ./runs { Run }

test "slabs that are more than a blade apart each get their own cut" {
  run = Run.whole(0, 10_000)
  slabs = [
    Slab { bottom: 25, thickness: 20, run, boards: [] },
    Slab { bottom: 0, thickness: 20, run, boards: [] },
  ]
  expect heights(slabs, 3) == [45, 22, 20, -3]
}
