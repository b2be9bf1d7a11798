// People write millimeters. The program counts whole nanometers, so that shifting a tile is exact.

pub const millimeter = 1_000_000

// Gaps and overlaps up to this wide, 0.01 mm, are put down to rounding.
pub const tolerance = 10_000

// One kilometer. Some bound is needed for exact arithmetic to fit its integers.
pub const max_length = 1_000_000 * millimeter

pub type Length = Int where -max_length <= it <= max_length

type Millimeters = Decimal(3)

// Reads a number of millimeters. Returns none if it isn't a number, or is out of range.
pub fn parse(text: Str) -> Length? {
  millimeters = try text.to_float()
  (millimeters * F64(millimeter)).round().to_int(-max_length, max_length)
}

// The whole micrometers that `show` writes.
pub fn as_shown(nanometers: Int) -> Int { (nanometers + 500).floor_div(1000) }

// Writes a length in millimeters, to three places at most.
pub fn show(nanometers: Int) -> Text {
  Millimeters.units(as_shown(nanometers)).text().without_trailing_zeros()
}

expect parse("-12.5") == -12_500_000
expect parse("86.60254037844386") == 86_602_540
expect parse("1000000") == max_length

test "what isn't a length is refused" {
  expect parse(each("", "3mm", "nan", "inf", "1e400", "1000000.01", "-1e30")) is none
}

expect show(100_000_000) == "100"
expect show(-86_602_540) == "-86.603"
expect show(-1) == "0"
