// Every distance in the program is a whole number of tenths of a millimeter, and every amount of
// money is a whole number of cents, so a board either fits or doesn't, with no rounding error.

pub const tenths_per_mm = 10
pub const tenths_per_meter = 10_000

// These ranges are far beyond any log, and keep the exact geometry from overflowing.
pub const max_coordinate = 5 * tenths_per_meter
pub const max_position = 100 * tenths_per_meter

// A distance across the log, from the axis that it was measured around.
pub type Coordinate = Int where -max_coordinate <= it <= max_coordinate

// A distance along the log.
pub type Position = Int where 0 <= it <= max_position

type OnePlace = Decimal(1)
type TwoPlaces = Decimal(2)

// Returns a number's count of tenths or hundredths. A Decimal alone would allow an exponent, and
// any number of zeros at the end, so it would take 4.200 for 4.2 where 4200 was meant.
fn parse_units<D: Decimal>(text: Str) -> Int? {
  (_, fraction) = text.cut('.')
  if (fraction else "").size > D.places or text.has('e') or text.has('E') { return none }
  (try D.read(text)).units
}

// Returns none unless the text is a number of millimeters with at most one decimal place.
pub fn parse_mm(text: Str) -> Int? { parse_units<OnePlace>(text) }

// Writes a distance in millimeters, with a decimal place only if it needs one.
pub fn mm(tenths: Int) -> Text { OnePlace.units(tenths).text().without_trailing_zeros() }

pub fn money(cents: Int) -> Text { TwoPlaces.units(cents).text() }

// A distance in an option or a cell of the price list.
pub data Millimeters { tenths: Int }

pub Millimeters is Shown {
  fn text(self) -> Text { mm(@tenths) }
}

pub Millimeters is FromText {
  misfit = "must be a number with at most 1 decimal place"
  fn read(text: Str) -> Millimeters? { Millimeters { tenths: try parse_mm(text) } }
}

// An amount in a cell of the price list.
pub data Money { cents: Int }

pub Money is Shown {
  fn text(self) -> Text { money(@cents) }
}

pub Money is FromText {
  misfit = "must be a number with at most 2 decimal places"
  fn read(text: Str) -> Money? { Money { cents: try parse_units<TwoPlaces>(text) } }
}

expect parse_mm("-12.5") == -125
expect parse_mm("12.55") is none
expect mm(1000) == "100" and mm(-5) == "-0.5" and mm(0) == "0"
