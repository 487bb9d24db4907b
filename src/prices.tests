const header = "thickness,width,min_length,price_per_meter\n"

fn refusal(text: Str) -> Text {
  _ = parse(text) catch e { return e.message }
  "accepted"
}

test "columns are found by name" {
  expect parse(
    "\u{feff}name,width,thickness,price_per_meter,min_length\r\nlath, 50,19.5,1.2,900\r\n\r\n"
  ) == [Price { thickness: 195, width: 500, min_length: 9000, cents_per_meter: 120 }]
}

test "extra columns may share a name" {
  expect parse("thickness,unit,width,unit,min_length,price_per_meter\n50,mm,150,mm,1800,4.50")
    == parse("{header}50,150,1800,4.50")
}

test "a board sells from its minimum length up, and its value is rounded down" {
  prices = parse("{header}25,100,2000,1.99\n25,100,4000,3")
  expect offers(prices, 19_999).is_empty()
  expect offers(prices, 20_000).map(offer => offer.value) == [398]
  expect offers(prices, 25_000).map(offer => offer.value) == [497]
  expect offers(prices, 40_000).map(offer => offer.value) == [796, 1200]
}

test "a board that's worth less than a cent isn't offered" {
  expect offers(parse("{header}25,100,100,0.01"), 9_999).is_empty()
}

test "a bad price list is explained" {
  expect refusal(header) == "the price list has no boards"
  expect refusal("thickness,width\n25,100")
    == "min_length: there's no column with this name, on line 1"
  expect refusal("{header}0,100,100,1") == "thickness: must be 1 to 10000 mm, on line 2"
  expect refusal("{header}1,100,0,1")
    == "min_length: must be in millimeters, 100 to 100000 mm, with at most 1 decimal place, on line 2"
  expect refusal("{header}1,100,100,-1") == "price_per_meter: must be 0.01 to 1000000, on line 2"
  expect refusal("{header}1,100,100,1.001").contains("thousands")
  expect refusal("{header}1,100,100,1.0001").contains("at most 2 decimal places")
  expect refusal("{header}1,100,100").contains("a different number of cells")
}

test "each limit is accepted, and the next number isn't" {
  expect parse("{header}1,1,100,0.01\n10000,10000,100000,1000000") == [
    Price { thickness: 10, width: 10, min_length: 1000, cents_per_meter: 1 },
    Price {
      thickness: 100_000,
      width: 100_000,
      min_length: 1_000_000,
      cents_per_meter: 100_000_000,
    },
  ]
  row = each(
    "0.9,1,100,1",
    "1,0.9,100,1",
    "10000.1,1,100,1",
    "1,10000.1,100,1",
    "1,1,99.9,1",
    "1,1,100000.1,1",
    "1,1,100,0",
    "1,1,100,1000000.01",
  )
  expect refusal("{header}{row}").contains(": must be ")
}

table Extra | heading: Str | cell: Str {
  note      | "note"       | `"planed, dry"`
  unit      | "unit"       | "mm"
  spaced    | " unit"      | ""
  similar   | "width_2"    | "7"
  unnamed   | ""           | "9"
}

type Column = Int where 0 <= it <= 4

test "no extra columns change the prices, wherever they are" (extras: [(Extra, Column); 4]) {
  var headings = header.trim().split(',').list(), cells: List<Str> = ["50", "150", "1800", "4.50"]
  for (extra, at) in extras {
    headings.insert(at, extra.heading)
    cells.insert(at, extra.cell)
  }

  expect parse("{headings.join(",")}\n{cells.join(",")}")
    == [Price { thickness: 500, width: 1500, min_length: 18_000, cents_per_meter: 450 }]
}

test "a column that's used may not be repeated, since either could be the right one" {
  name = each("thickness", "width", "min_length", "price_per_meter")
  repeat = each(name, " {name}", "\"{name}\"")
  text = each("{repeat},{header}", "{header.trim()},{repeat}\n")
  expect refusal("{text}1,2,3,4,5") == "{name}: two columns have this name"
}

// What people type in a column of notes. An open one begins a quoted cell and doesn't end it.
table Note | cell: Str       | is_valid: Bool | is_open: Bool {
  empty    | ""              | true           | false
  plain    | "dry"           | true           | false
  quoted   | `"planed, dry"` | true           | false
  escaped  | `"2"" thick"`   | true           | false
  doubled  | `""`            | true           | false
  ditto    | `"`             | false          | true
  begun    | `"planed, and`  | false          | true
  tripled  | `"""`           | false          | true
  inches   | `2"`            | false          | false
}

table LineEnd | text: Str {
  lf          | "\n"
  cr_lf       | "\r\n"
  blank_line  | "\n\n"
  cr          | "\r"
}

// The first line is the header. Each row's price is its number, in whole units.
fn with_notes(lines: [(Note, LineEnd)], column: Column) -> Text {
  var text = ""
  for row, (note, end) in lines {
    line: Text = if row == 0 { header.trim() } else { "50,150,1800,{row}" }
    var cells = line.split(',').list()
    cells.insert(column, note.cell)
    text.add("{cells.join(",")}{end.text}")
  }

  text
}

type LineIndex = Int where 0 <= it <= 3

test "whatever the notes say, every row is read or the list is refused" (
  changes: [(LineIndex, Note, LineEnd); 3],
  column: Column,
) {
  var lines = List.filled(4, (Note.plain, LineEnd.lf))
  for (at, note, end) in changes { lines[at] = (note, end) }
  text = with_notes(lines, column)
  fault = lines.find_where(((note, end)) => not note.is_valid or end == :cr) else {
    expect parse(text).map(price => Int(price.cents_per_meter)) == [100, 200, 300]
    return
  }

  expect refusal(text) != "accepted"
  if lines[fault].0.is_open {
    line = 1 + lines[..fault].sum(((_, end)) => end.text.count("\n"))
    expect refusal(text).ends_with(", on line {line}")
  }
}
