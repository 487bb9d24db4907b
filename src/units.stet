// Every distance in the program is a whole number of tenths of a millimeter, and every amount of
// money is a whole number of cents, so a board either fits or doesn't, with no rounding error.

pub const tenths_per_mm = 10
pub const tenths_per_meter = 10_000

// These ranges are far beyond any log, and keep the exact geometry from overflowing.
pub const max_coordinate = 5 * tenths_per_meter
pub const max_position = 100 * tenths_per_meter

// A distance across the log, from the axis that it was measured around.
pub type Coordinate = Int where -max_coordinate <= it <= max_coordinate

// A distance along the log.
pub type Position = Int where 0 <= it <= max_position

type OnePlace = Decimal(1)
type TwoPlaces = Decimal(2)

// Whether this is a number with exactly three decimal places. 4.200 may mean 4200.
fn may_have_thousands_mark(text: Str) -> Bool {
  (whole, some(fraction)) = text.cut('.') else return false
  fraction.size == 3 and "{whole.trim_chars(signs)}{fraction}".bytes.all(byte => byte.is_digit())
}

const signs = ascii_set("+-")

// The first such number, among some with commas between them.
pub fn find_thousands_mark(numbers: Str) -> Str? {
  numbers.split(',').first_where(number => may_have_thousands_mark(number))
}

// Returns a number's count of tenths or hundredths. A Decimal alone would allow an exponent, and
// would take 4.200 for 4.2.
fn parse_units<D: Decimal>(text: Str) -> Int? {
  if may_have_thousands_mark(text) or text.has('e') or text.has('E') { return none }
  (try D.read(text)).units
}

// Returns none unless the text is a number of millimeters with at most one decimal place, apart
// from any zeros at its end.
pub fn parse_mm(text: Str) -> Int? { parse_units<OnePlace>(text) }

// Writes a distance in millimeters, with a decimal place only if it needs one.
pub fn mm(tenths: Int) -> Text { OnePlace.units(tenths).text().without_trailing_zeros() }

pub fn money(cents: Int) -> Text { TwoPlaces.units(cents).text() }

// What a user is told of a number with three places. A `where` can't name a constant as its
// message, so the two types below spell it out, and command/numbers.tests holds them to this one.
pub const thousands_mark_message = "has three decimal places, so the point may be a thousands mark"

// A number in an option or a cell of the price list. It's kept as it was written, since FromText
// has only one message for all that it refuses.
pub type Numeral = Text
  where not may_have_thousands_mark(it),
    "has three decimal places, so the point may be a thousands mark"

// Numbers with commas between them, in an option.
pub type Numerals = Text
  where find_thousands_mark(it) is none,
    "has three decimal places, so the point may be a thousands mark"

pub type Millimeters = Numeral
  where parse_mm(it) is not none, "must be a number with at most 1 decimal place"

pub type Money = Numeral
  where parse_units<TwoPlaces>(it) is not none, "must be a number with at most 2 decimal places"

pub fn tenths(distance: Millimeters) -> Int { parse_mm(distance) else panic("it's a distance") }
pub fn cents(amount: Money) -> Int { parse_units<TwoPlaces>(amount) else panic("it's an amount") }

expect parse_mm("-12.5") == -125
expect parse_mm("12.55") is none
expect mm(1000) == "100" and mm(-5) == "-0.5" and mm(0) == "0"
