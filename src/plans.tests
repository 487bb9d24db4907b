import ./directions
import ./prices

const header = "thickness,width,min_length,price_per_meter\n"

// The blade is 3 mm wide, and directions are 15 degrees apart.
fn plan_for(log: Str, price_rows: Str, place: Place = :anywhere) -> Plan {
  mill = Mill {
    prices: prices.parse("{header}{price_rows}"),
    kerf: 30,
    directions: directions.spaced_by(15),
  }

  make(logs.parse(log), mill, place)
}

const square = "0,0 103,0 103,103 0,103"

test "a straight log is sawn in the first of its best directions" {
  plan = plan_for("0: {square}\n3000: {square}", "50,50,1000,2")
  expect plan.value() == 4 * 600 and plan.whole.best.direction.degrees == 0
  expect plan.whole.tried
      .filter(sawing => sawing.value() == 2400)
      .map(sawing => Int(sawing.direction.degrees))
    == [0, 90]
}

test "a bend in the middle narrows every board" {
  plan = plan_for("0: {square}\n1500: 1,0 104,0 104,103 1,103\n3000: {square}", "50,50,3000,2")
  expect plan.value() == 2 * 600
}

test "a slanting log is sawn along its slant" {
  slant = "0,0 80,80 60,100 -20,20"
  plan = plan_for("0: {slant}\n1000: {slant}", "25,110,1000,2")
  expect plan.value() == 200 and plan.whole.best.direction.degrees == 45
}

test "a log with no common wood, or one that's too short, gives no boards" {
  expect plan_for("0: {square}\n3000: 200,0 300,0 300,100", "50,50,1000,2").value() == 0
  expect plan_for("0: {square}\n999.9: {square}", "50,50,1000,2").value() == 0
}

fn spans(plan: Plan) -> List<(Int, Int)> {
  plan.pieces().map(piece => (Int(piece.from), Int(piece.to)))
}

const tapering = "0: {square}\n2000: {square}\n4000: 0,0 50,0 50,50 0,50"

test "a tapering log is cut where it narrows" {
  plan = plan_for(tapering, "50,50,1000,2")
  expect plan.whole.value() == 800
  expect spans(plan) == [(0, 20_000), (20_030, 40_000)] and plan.value() == 4 * 400 + 399
}

test "a premium for length keeps the log whole, up to and including a tie" {
  expect spans(plan_for(tapering, "50,50,1000,2\n50,50,4000,5")) == [(0, 40_000)]
  tie = plan_for(tapering, "50,50,2000,2\n50,50,4000,4")
  expect tie.crosscut?.value() == tie.whole.value() and spans(tie) == [(0, 40_000)]
  expect spans(plan_for(tapering, "50,50,2000,2\n50,50,4000,3.99")).size == 2
}

test "the cut can fall between sections, to leave both pieces long enough to sell" {
  log = "0: {square}\n2500: {square}\n4000: 0,0 50,0 50,50 0,50"
  plan = plan_for(log, "50,50,1600,5")
  expect spans(plan) == [(0, 23_970), (24_000, 40_000)] and plan.value() == 4 * 1198 + 800
}

test "a log with no wood in common can still give two pieces" {
  plan = plan_for(
    "0: 0,0 50,0 50,50 0,50\n1000: {square}\n2003: 53,53 103,53 103,103 53,103",
    "50,50,1000,2",
  )
  expect plan.whole.value() == 0 and plan.value() == 400
}

test "a log that's shorter than the blade is wide can't be cut" {
  expect plan_for("0: {square}\n2.9: {square}", "50,50,100,100").crosscut is none
}

test "a given cut is made there, even if another place is worth more" {
  plan = plan_for(tapering, "50,50,1000,2", :only_at(15_000))
  expect spans(plan) == [(0, 15_000), (15_030, 40_000)] and plan.value() == 4 * 300 + 499
}

test "a given cut that loses money or breaks even leaves the log whole" {
  loss = plan_for(tapering, "50,50,1000,2", :only_at(20_001))
  expect loss.crosscut?.value() == 400 + 399 and spans(loss) == [(0, 40_000)]
  tie = plan_for(tapering, "50,50,2000,2\n50,50,4000,4", :only_at(20_000))
  expect tie.crosscut?.value() == tie.whole.value() and spans(tie) == [(0, 40_000)]
}

test "a board gets the best price that it earns, wherever that's listed" {
  rows = each(
    "50,50,1000,3\n50,50,2000,2\n50,50,3000.1,9",
    "50,50,3000.1,9\n50,50,2000,2\n50,50,1000,3",
    "50,50,1000,2\n50,50,3000,3\n50,50,3000,3",
  )
  plan = plan_for("0: {square}\n3000: {square}", rows)
  expect plan.whole.best.slabs.flat_map(slab => slab.boards.map(board => board.value))
    == [900, 900, 900, 900]
}
