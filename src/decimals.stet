// Reads and writes decimals exactly, at any size. A decimal is held as a whole number of units,
// which count in the last of its places. So with two places, 150 is 1.50.
import big { Integer }

part proofs/decimals

// Returns a decimal's digits as a whole number, and how many of them followed the point.
pub fn parse_value(text: Str) -> (Integer, Size)? {
  claim if result is some((units, places)) {
    digits_of(text) == units.value() and places_of(text) == places
  }

  (before_point, after_point) = text.cut('.')
  fraction = after_point else ""
  if not fraction.bytes.all(byte => byte.is_digit()) { return none }
  (try Integer.parse_decimal(before_point + fraction, max_digits: text.size), fraction.size)
}

// Writes a number of units as a decimal.
pub fn value_text(units: Integer, places: Size) -> Text {
  claim digits_of(result) == units.value() and places_of(result) == places

  var text = units.abs().decimal().pad_start(places + 1, '0')
  spec digits = text.bytes
  spec magnitude = max(units.value(), -units.value())
  proof padded_digits_read_back(magnitude, places + 1)
  proof point_reads_back(digits, places)
  if places > 0 { text.insert(text.size - places, ".") }
  if units.negative { "-{text}" } else { text }
}

// Rewrites an amount in the units of `count` more places.
pub fn add_zeros(edit units: Integer, count: Size) {
  claim units.value() == (old units).value() * Int(10).power(count)

  for done in 0..count {
    invariant units.value() == (old units).value() * Int(10).power(done)

    units = units.mul_int(10)
  }
}

// Whether a written decimal is exactly `units` in the last of `places` places.
pub spec fn is_worth(written: [u8], units: Int, places: Int) -> Bool {
  places_of(written) <= places
    and digits_of(written) is some(digits)
    and units == digits * Int(10).power(places - places_of(written))
}

// The whole number that's left when a decimal's point is taken out.
pub spec fn digits_of(written: [u8]) -> Int? {
  point = written.find('.') else return parsed_int(written)
  parsed_int(written[..point] + written[point + 1..])
}

pub spec fn places_of(written: [u8]) -> Int {
  if written.find('.') is some(point) { written.size - point - 1 } else { 0 }
}
