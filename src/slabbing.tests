import ./blades
import ./directions { Degrees }
import ./models { is_wood, reach }
import ./outlines { Outline }
import ./runs { Run }
import ./samples { Shape, UpTo, common_wood, rectangle }

const meter = Run.whole(0, 10_000)

// Each offer's value is taken as a price per meter.
fn prices_for(offers: [Offer]) -> List<Price> {
  offers.map(offer => Price {
    thickness: offer.thickness,
    width: offer.width,
    min_length: 1,
    cents_per_meter: offer.value,
  })
}

fn saw_turned(
  outlines: [Outline],
  direction: Direction,
  offers: [Offer],
  kerf: Kerf,
) -> List<Slab> {
  stretch = Stretch { run: meter, wood: common_wood(outlines) }
  Slabber([stretch], prices_for(offers), kerf).saw(direction)
}

fn saw(outline: Outline, offers: [Offer], kerf: Kerf) -> List<Slab> {
  saw_turned([outline], Direction(0), offers, kerf)
}

const plank = Offer { thickness: 20, width: 100, value: 7 }

test "slabs that fit exactly share their cuts" {
  slabs = saw(rectangle(0, 0, 203, 66), [plank], 3)
  expect slabs.map(slab => (slab.bottom, slab.value())) == [(46, 14), (23, 14), (0, 14)]
  expect blades.heights(slabs, 3) == [66, 43, 20, -3]
}

test "a tenth less wood loses a slab, and the rest are centered" {
  expect saw(rectangle(0, 0, 203, 65), [plank], 3).map(slab => slab.bottom) == [34, 11]
}

test "wood that's too small gives no slabs" {
  expect saw(each(rectangle(0, 0, 99, 500), rectangle(0, 0, 500, 19)), [plank], 3).is_empty()
  expect saw(rectangle(0, 0, 500, 500), [], 3).is_empty()
}

test "a tie goes to fewer cuts" {
  beam = Offer { thickness: 43, width: 100, value: 14 }
  expect saw(rectangle(0, 0, 100, 43), [plank, beam], 3).map(slab => slab.thickness) == [43]
}

// The most that boards can be worth, found by trying one at every point of the grid. It only asks
// the outlines what's wood.
fn model_value(outlines: [Outline], direction: Direction, offers: [Offer], kerf: Int) -> Int {
  size = 2 * reach
  wood = List.filled_by(
    size,
    v => List.filled_by(size, u => is_wood(outlines, direction, u - reach, v - reach)),
  )
  var above = List.filled(2 * size, 0)
  for v in reverse 0..size {
    above[v] = above[v + 1]
    for thickness in offers.map(offer => offer.thickness) {
      if v + thickness >= size { continue }
      var beside = List.filled(2 * size, 0)
      for u in reverse 0..size {
        beside[u] = beside[u + 1]
        for offer in offers {
          right = u + offer.width
          if offer.thickness != thickness or right >= size { continue }
          if wood[v][u]
              and wood[v][right]
              and wood[v + thickness][u]
              and wood[v + thickness][right] {
            beside[u] = max(beside[u], offer.value + beside[right + kerf])
          }
        }
      }

      above[v] = max(above[v], beside[0] + above[v + thickness + kerf])
    }
  }

  above[0]
}

test "no placing of boards is worth more, and each board is in the wood" (
  shapes: [Shape; 2],
  degrees: Degrees,
  sizes: [(UpTo<7>, UpTo<7>, UpTo<7>); 3],
  kerf: UpTo<7>,
) {
  outlines = shapes.map(shape => shape.outline(2))
  direction = Direction(degrees)
  offers = sizes.map(((t, w, value)) => Offer {
    thickness: 10 + t / 2 * 3,
    width: 10 + 2 * w,
    value: 1 + value,
  })

  slabs = saw_turned(outlines, direction, offers, kerf)
  expect slabs.sum(slab => slab.value()) == model_value(outlines, direction, offers, kerf)
  for slab in slabs {
    expect not slab.boards.is_empty()
    for board in slab.boards {
      for across in [board.left, board.right()] {
        expect [slab.bottom, slab.top()].all(height => is_wood(outlines, direction, across, height))
      }
    }
  }
}

// Saws planks from stretches that each have one outline. Their runs start 100 tenths apart, and
// each slab is given as its bottom and the index of its stretch.
fn saw_stretches(outlines: [Outline]) -> List<(Int, Int)> {
  stretches = List.filled_by(outlines.size, i => Stretch {
    run: Run.whole(100 * i, 100 * i + 10_000),
    wood: common_wood([outlines[i]]),
  })

  slabs = Slabber(stretches, prices_for([plank]), 3).saw(Direction(0))
  slabs.map(slab => (slab.bottom, slab.run.from / 100))
}

test "each slab takes its own stretch, and the first of those that are as good" {
  expect saw_stretches([rectangle(0, 0, 100, 43), rectangle(0, 23, 100, 66)])
    == [(46, 1), (23, 0), (0, 0)]
  expect saw_stretches([rectangle(0, 0, 100, 20), rectangle(0, 500, 100, 520)])
    == [(500, 1), (0, 0)]
  expect saw_stretches([]) == []
}
