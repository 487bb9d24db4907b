import ./directions
import ./models { outlines_along }
import ./prices { Price }
import ./samples { Shape, UpTo, common_wood, short_log }

// A row of a price list.
data Row { size: UpTo<7>, length: UpTo<7>, price: UpTo<7> }

// With `whole_cents`, each tenth of a millimeter is worth whole cents, so nothing is rounded. With
// `rounded`, minimums are short too, so that the tests' stock lengths can meet them.
type Pricing = whole_cents | rounded

fn mill_of(rows: [Row], pricing: Pricing, kerf: Kerf, stock: Stock? = none) -> Mill {
  price_list = rows.map(row => {
    (min_length, rate) = match pricing {
      :whole_cents => (1 + 2 * row.length, 10_000)
      :rounded => (1 + row.length / 2, 7000)
    }

    Price {
      thickness: 10 + row.size,
      width: 10 + 3 * row.size,
      min_length,
      cents_per_meter: rate * (1 + row.price),
    }
  })

  Mill { prices: price_list, kerf, directions: directions.spaced_by(60), stock }
}

// The value of the boards between two positions, from the outlines that they have to fit.
fn model_value(log: MeasuredLog, mill: Mill, from: Int, to: Int) -> Int {
  wood = common_wood(outlines_along(log, from, to))
  pieces.saw(log, mill, from, to, wood).value()
}

data ModelCut { at: Int, first_value: Int, second_value: Int }

fn ModelCut.value(self) -> Int { @first_value + @second_value }

// Cuts the log at every tenth that leaves two pieces.
fn model_cuts(log: MeasuredLog, mill: Mill) -> List<ModelCut> {
  var cuts = List<ModelCut>()
  for at in log.start() + 1..log.end() - mill.kerf {
    cuts.push(ModelCut {
      at,
      first_value: model_value(log, mill, log.start(), at),
      second_value: model_value(log, mill, at + mill.kerf, log.end()),
    })
  }

  cuts
}

test "no other place to cut is worth more" (
  sections: [(UpTo<7>, Shape); 4],
  rows: [Row; 2],
  kerf: UpTo<7>,
) {
  (log, mill) = (short_log(sections, 2), mill_of(rows, :whole_cents, kerf))
  expect best(log, mill)?.value() == model_cuts(log, mill).map(cut => cut.value()).max()
}

test "with stock lengths, the cut is at the earliest of the best places, to the cent" (
  sections: [(UpTo<7>, Shape); 5],
  rows: [Row; 2],
  extra_lengths: [UpTo<7>; 2],
  trim: UpTo<7>,
  kerf: UpTo<7>,
) {
  stock = Stock(extra_lengths.map(extra => 1 + extra), trim / 2)
  (log, mill) = (short_log(sections, 2), mill_of(rows, :rounded, kerf, stock))
  expect best(log, mill).map(cut => (cut.value(), -cut.first.to))
    == model_cuts(log, mill).map(cut => (cut.value(), -cut.at)).max()
}

test "each piece of a given cut is worth what it would be by itself, wherever the cut falls" (
  sections: [(UpTo<7>, Shape); 4],
  rows: [Row; 2],
  extra_length: UpTo<7>?,
  kerf: UpTo<7>,
) {
  stock = extra_length.map(extra => Stock([1, 2 + extra], 1))
  (log, mill) = (short_log(sections, 2), mill_of(rows, :rounded, kerf, stock))
  for model in model_cuts(log, mill) {
    cut = given(log, mill, model.at)
    expect cut.first.to == model.at and cut.second.from == model.at + kerf
    expect cut.first.value() == model.first_value and cut.second.value() == model.second_value
  }
}
