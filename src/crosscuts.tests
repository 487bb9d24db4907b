import ./directions
import ./models { outlines_along }
import ./prices { Price }
import ./samples { Shape, UpTo, common_wood, short_log }

// The value of the boards between two positions, from the wood of each stretch that they touch.
fn model_value(log: MeasuredLog, mill: Mill, from: Int, to: Int) -> Int {
  wood = common_wood(outlines_along(log, from, to))
  pieces.saw(log, mill, from, to, wood).value()
}

test "no other place to cut is worth more" (
  stretches: [(UpTo<7>, Shape); 4],
  sizes: [(UpTo<7>, UpTo<7>, UpTo<7>); 2],
  kerf: UpTo<7>,
) {
  log = short_log(stretches, 2)

  // These prices are whole cents for each tenth of a millimeter, so nothing is rounded.
  price_list = sizes.map(((size, length, price)) => Price {
    thickness: 10 + size,
    width: 10 + 3 * size,
    min_length: 1 + 2 * length,
    cents_per_meter: 10_000 * (1 + price),
  })

  mill = Mill { prices: price_list, kerf, directions: directions.spaced_by(60) }
  var values = List<Int>()
  for at in log.start() + 1..log.end() - kerf {
    values.push(
      model_value(log, mill, log.start(), at) + model_value(log, mill, at + kerf, log.end())
    )
  }

  expect best(log, mill)?.value() == values.max()
}

test "with stock lengths, the cut is at the earliest of the best places, to the cent" (
  stretches: [(UpTo<7>, Shape); 5],
  sizes: [(UpTo<7>, UpTo<7>, UpTo<7>); 2],
  extra_lengths: [UpTo<7>; 2],
  trim: UpTo<7>,
  kerf: UpTo<7>,
) {
  log = short_log(stretches, 2)
  price_list = sizes.map(((size, length, price)) => Price {
    thickness: 10 + size,
    width: 10 + 3 * size,
    min_length: 1 + length / 2,
    cents_per_meter: 7000 * (1 + price),
  })

  stock = Stock(extra_lengths.map(extra => 1 + extra), trim / 2)
  mill = Mill { prices: price_list, kerf, directions: directions.spaced_by(60), stock }
  var cuts = List<(Int, Int)>()
  for at in log.start() + 1..log.end() - kerf {
    first = model_value(log, mill, log.start(), at)
    cuts.push((first + model_value(log, mill, at + kerf, log.end()), -at))
  }

  expect best(log, mill).map(cut => (cut.value(), -cut.first.to)) == cuts.max()
}

test "each piece of a given cut is worth what it would be by itself, wherever the cut falls" (
  stretches: [(UpTo<7>, Shape); 4],
  sizes: [(UpTo<7>, UpTo<7>, UpTo<7>); 2],
  extra_length: UpTo<7>?,
  kerf: UpTo<7>,
) {
  log = short_log(stretches, 2)
  price_list = sizes.map(((size, length, price)) => Price {
    thickness: 10 + size,
    width: 10 + 3 * size,
    min_length: 1 + length / 2,
    cents_per_meter: 7000 * (1 + price),
  })

  stock = extra_length.map(extra => Stock([1, 2 + extra], 1))
  mill = Mill { prices: price_list, kerf, directions: directions.spaced_by(60), stock }
  for at in log.start() + 1..log.end() - kerf {
    cut = given(log, mill, at)
    expect cut.first.to == at and cut.second.from == at + kerf
    expect cut.first.value() == model_value(log, mill, log.start(), at)
    expect cut.second.value() == model_value(log, mill, at + kerf, log.end())
  }
}
