// The board sizes that the mill sells, and what a board of each is worth.
import csv
import ./units {
  Millimeters, Money, Numeral, cents, max_position, parse_mm, tenths, tenths_per_meter,
  tenths_per_mm,
}

// A board's thickness or width, which is at least a millimeter.
pub type Dimension = Int where 10 <= it <= 100_000

// A distance along the log, between two of its positions.
pub type Length = Int where 0 <= it <= max_position

// No shorter board is sold. The claims about this write out their own 1000, so that they check it.
const min_board_length = 100 * tenths_per_mm

// Whether the text will do as a stock length, or as a price's minimum length.
pub fn is_board_length(text: Str) -> Bool {
  parse_mm(text) is some(length) and min_board_length <= length <= max_position
}

pub type CentsPerMeter = Int where 1 <= it <= 100_000_000

pub data Price {
  thickness: Dimension,
  width: Dimension,
  min_length: Length,
  cents_per_meter: CentsPerMeter,
}

// A size that sells at some length, and its value in cents at that length.
pub data Offer { thickness: Dimension, width: Dimension, value: Int }

// Whether the price list pays this value for a board of this size and length.
pub spec fn is_listed(prices: [Price], offer: Offer, length: Int) -> Bool {
  prices.any(price => {
    price.thickness == offer.thickness
      and price.width == offer.width
      and price.min_length <= length
      and offer.value == price.cents_per_meter * length / 10_000
  })
}

// Whether that's also the most that any row pays for it.
pub spec fn is_best_price(prices: [Price], offer: Offer, length: Int) -> Bool {
  is_listed(prices, offer, length) and every price in prices {
    if price.thickness == offer.thickness
        and price.width == offer.width
        and price.min_length <= length {
      price.cents_per_meter * length / 10_000 <= offer.value
    }
  }
}

// What can be sold from a piece of this length. A size may be offered more than once. Values are
// rounded down to a cent, so that rounding alone never makes two short boards beat a long one.
pub fn offers(prices: [Price], length: Length) -> List<Offer> {
  claim every offer in result { is_listed(prices, offer, length) and offer.value > 0 }

  // No row is left out if the length earns it, and it pays at least a cent.
  claim every price in prices {
    value = price.cents_per_meter * length / 10_000
    if price.min_length <= length and value > 0 {
      result.has(Offer { thickness: price.thickness, width: price.width, value })
    }
  }

  var found = List<Offer>()
  for price in prices {
    value = price.cents_per_meter * length / tenths_per_meter
    if length >= price.min_length and value > 0 {
      found.push(Offer { thickness: price.thickness, width: price.width, value })
    }
  }

  found
}

type RowDimension = Millimeters where 10 <= tenths(it) <= 100_000, "must be 1 to 10000 mm"
type RowPrice = Money where 0 < cents(it) <= 100_000_000, "must be 0.01 to 1000000"

// One that's under 100 mm was probably written in meters. Those may have two decimal places, as in
// 2.44, so there's one message for both mistakes.
type RowLength = Numeral
  where is_board_length(it),
    "must be in millimeters, 100 to 100000 mm, with at most 1 decimal place"

data Row {
  thickness: RowDimension,
  width: RowDimension,
  min_length: RowLength,
  price_per_meter: RowPrice,
}

Row is csv.Csv

pub data PriceListError { message: Text }

// Reads CSV whose header names each field of a Row once, in any order. Other columns are ignored.
// Each row is one line.
pub fn parse(text: Str) -> List<Price> {
  // No row sells a board that's under 100 mm long, as one in meters would.
  claim if succeeds {
    every price in result { price.min_length >= 1000 }
  }

  if text.lines().find_where(line => leaves_quote_open(line)) is some(index) {
    fail PriceListError {
      message: "each row must be one line, but a quote is left open, on line {index + 1}",
    }
  }

  repeated = find_repeated_column(text) catch e { fail PriceListError { message: "{e}" } }
  if repeated is some(name) {
    fail PriceListError { message: "{name}: two columns have this name" }
  }

  options = csv.Options { header_rules: csv.HeaderRules { duplicate_names: :first } }
  records = csv.RecordOptions { trim_cells: true }
  rows = csv.decode_with<Row>(text, options, records: records) catch e {
    fail PriceListError { message: "{e}" }
  }

  if rows.is_empty() {
    fail PriceListError { message: "the price list has no boards" }
  }

  rows.map(row => Price {
    thickness: tenths(row.thickness),
    width: tenths(row.width),
    min_length: tenths(row.min_length),
    cents_per_meter: cents(row.price_per_meter),
  })
}

// CSV lets an open quote run on to the next one, which would hide the rows between two ditto marks.
// A carriage return ends a line even by itself. Other mistakes are left for the decoder to report.
fn leaves_quote_open(line: Str) -> Bool {
  (first_line, _) = line.cut('\r')
  _ = csv.rows(first_line, ',') catch e { return e.kind is :unclosed_quote }
  false
}

// A field of a Row that the header names more than once.
fn find_repeated_column(text: Str) -> Text? {
  var header = csv.reader(text, ',')
  if not header.next() { return none }
  csv.column_names<Row>().first_where(name => header.row.count(cell => cell.trim() == name) > 1)
}
