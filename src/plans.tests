import ./directions
import ./prices

const header = "thickness,width,min_length,price_per_meter\n"

// The blade is 3 mm wide, and directions are 15 degrees apart.
fn plan_for(log: Str, price_rows: Str) -> Plan {
  mill = Mill {
    prices: prices.parse("{header}{price_rows}"),
    kerf: 30,
    directions: directions.spaced_by(15),
  }

  make(logs.parse(log), mill)
}

const square = "0,0 103,0 103,103 0,103"

test "a straight log is sawn in the first of its best directions" {
  plan = plan_for("0: {square}\n3000: {square}", "50,50,1000,2")
  expect plan.value() == 4 * 600 and plan.whole.best.direction.degrees == 0
  expect plan.whole.tried
      .filter(sawing => sawing.value() == 2400)
      .map(sawing => Int(sawing.direction.degrees))
    == [0, 90]
}

test "a bend in the middle narrows every board" {
  plan = plan_for("0: {square}\n1500: 1,0 104,0 104,103 1,103\n3000: {square}", "50,50,3000,2")
  expect plan.value() == 2 * 600
}

test "a slanting log is sawn along its slant" {
  slant = "0,0 80,80 60,100 -20,20"
  plan = plan_for("0: {slant}\n1000: {slant}", "25,110,1000,2")
  expect plan.value() == 200 and plan.whole.best.direction.degrees == 45
}

test "a log with no common wood, or one that's too short, gives no boards" {
  expect plan_for("0: {square}\n3000: 200,0 300,0 300,100", "50,50,1000,2").value() == 0
  expect plan_for("0: {square}\n999.9: {square}", "50,50,1000,2").value() == 0
}
