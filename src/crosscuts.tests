import ./directions
import ./outlines { Outline }
import ./prices { Price }
import ./samples { Shape, common_wood }
import ./units { mm }

type Small = Int where 0 <= it <= 7

// The value of the boards between two positions, from the wood of each stretch that they touch.
fn model_value(log: MeasuredLog, mill: Mill, from: Int, to: Int) -> Int {
  var outlines = List<Outline>()
  for i in 1..log.sections.size {
    (near, far) = (log.sections[i - 1], log.sections[i])
    if near.position < to and from < far.position { outlines.extend([near.outline, far.outline]) }
  }

  if from == to { 0 } else { pieces.saw(mill, from, to, common_wood(outlines)).value() }
}

test "no other place to cut is worth more" (
  stretches: [(Small, Shape); 4],
  sizes: [(Small, Small, Small); 2],
  kerf: Small,
) {
  var text = "", position = 0
  for (gap, shape) in stretches {
    position += 1 + gap
    corners = shape.outline(2).edges.map(edge => "{mm(edge.from.x)},{mm(edge.from.y)}")
    text.add("{mm(position)}: {corners.join(" ")}\n")
  }

  log = logs.parse(text)

  // These prices are whole cents for each tenth of a millimeter, so nothing is rounded.
  price_list = sizes.map(((size, length, price)) => Price {
    thickness: 10 + size,
    width: 10 + 3 * size,
    min_length: 1 + 2 * length,
    cents_per_meter: 10_000 * (1 + price),
  })

  mill = Mill { prices: price_list, kerf, directions: directions.spaced_by(60) }
  var values = List<Int>()
  for at in log.start()..=log.end() - kerf {
    values.push(
      model_value(log, mill, log.start(), at) + model_value(log, mill, at + kerf, log.end())
    )
  }

  expect best(log, mill)?.value() == values.max()
}
