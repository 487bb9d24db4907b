// Every distance in the program is a whole number of tenths of a millimeter, and every amount of
// money is a whole number of cents, so a board either fits or doesn't, with no rounding error.

pub const tenths_per_mm = 10
pub const tenths_per_meter = 10_000

// These ranges are far beyond any log, and keep the exact geometry from overflowing.
pub const max_coordinate = 5 * tenths_per_meter
pub const max_position = 100 * tenths_per_meter

// A distance across the log, from the axis that it was measured around.
pub type Coordinate = Int where -max_coordinate <= it <= max_coordinate

// A distance along the log.
pub type Position = Int where 0 <= it <= max_position

// A distance as people write it. Its `units` are tenths.
pub type Millimeters = Decimal(1)

// Returns none unless the text is a number of millimeters with at most one decimal place.
pub fn parse_mm(text: Str) -> Int? { (try Millimeters.read(text)).units }

// Writes a distance in millimeters, with a decimal place only if it needs one.
pub fn mm(tenths: Int) -> Text { Millimeters.units(tenths).text().without_trailing_zeros() }

expect parse_mm("-12.5") == -125
expect parse_mm("12.55") is none
expect mm(1000) == "100" and mm(-5) == "-0.5" and mm(0) == "0"
