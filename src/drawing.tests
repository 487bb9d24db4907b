import ./directions
import ./pieces { Mill }
import ./prices { Price }

// The boards are 40 by 100 mm, and the blade is 4 mm wide.
fn drawing_of(text: Str) -> Text {
  log = logs.parse(text)
  price = Price { thickness: 400, width: 1000, min_length: 10_000, cents_per_meter: 100 }
  mill = Mill { prices: [price], kerf: 40, directions: directions.spaced_by(90) }
  svg(log, plans.make(log, mill, :anywhere), mill.kerf)
}

const upright = "0,0 40,0 40,100 0,100"

test "a board is drawn to scale in the turned log, between its cuts" {
  picture = drawing_of("0: {upright}\n1000: {upright}")
  expect picture.contains(`<rect x="30" y="260" width="600" height="240"`)
  expect picture.contains(`<rect x="20" y="236" width="620" height="24"`)
  expect picture.contains(">4 to 0<") and picture.contains(">-40 to -44<")
  expect picture.contains("M24 260h12")
  expect picture.contains(">1: 40 × 100<") and not picture.contains("shorter")
}

test "each piece has a panel, with its own sections" {
  picture = drawing_of("0: {upright}\n1000: {upright}\n1500: 0,0 9,0 0,9")
  expect picture.count("<g ") == 2 and picture.count("stroke='#999'/>") == 3
  expect picture.count("stroke='#999' stroke-dasharray") == 1
  expect picture.contains("This piece is an offcut.")
}

test "the section beyond a piece's end is dashed, and named in the caption" {
  log = logs.parse("""
    0: -90,-70 90,-70 90,70 -90,70
    2000: -80,-55 80,-55 80,55 -80,55
    4000: -80,-27 80,-27 80,27 -80,27
    """)
  price = Price { thickness: 500, width: 1500, min_length: 18_000, cents_per_meter: 450 }
  mill = Mill { prices: [price], kerf: 30, directions: directions.spaced_by(90) }
  picture = svg(log, plans.make(log, mill, :anywhere), mill.kerf)
  [_, first, second] = picture.split_text("<g ").list() else panic("there are two pieces")
  expect first.contains("0 to 2000 mm") and not first.lower_ascii().contains("dash")
  expect second.contains("2003 to 4000 mm") and second.count("stroke='#999'") == 2
  expect second.contains(
    "points='30,586.25 630,586.25 630,173.75 30,173.75' fill='none' stroke='#999' stroke-dasharray="
  )
  expect second.contains(
    "points='30,481.25 630,481.25 630,278.75 30,278.75' fill='none' stroke='#999'/>"
  )
  expect second.contains("Dashed: the section at 2000 mm")
}

test "a log with no common wood is still drawn" {
  picture = drawing_of("0: {upright}\n1000: 200,0 209,0 200,9")
  expect picture.count("stroke='#999'") == 2 and not picture.contains("NaN")
}
