// Scale factors. They're applied in decimal, so 3 times 0.1 is written as 0.3 and not as
// 0.30000000000000004, and a 64-bit integer keeps all of its digits.

// Numbers with a larger power of ten than this, either way, are written with an exponent.
const max_plain_exponent = 30

type FactorDigits = Int where -100_000_000_000_000_000 < it < 100_000_000_000_000_000
type Exponent = Int where -400 <= it <= 400

// Holds any of IPFIX's integers, signed or not.
pub type Integer = i128 where -0x8000_0000_0000_0000 <= it <= 0xffff_ffff_ffff_ffff

// The factor is `digits` times ten to the power of `exponent`.
pub type Scale { digits: FactorDigits, exponent: Exponent }

pub const unscaled: Scale = Scale { digits: 1, exponent: 0 }

// Returns none unless the text is a finite number other than 0.
pub fn parse(text: Str) -> Scale? {
  (digits, exponent) = try (try text.to_float()).decimal_digits()
  if digits == 0 { none } else { Scale { digits, exponent } }
}

// Returns the product as a JSON number.
pub fn Scale.times_integer(self, value: Integer) -> Text {
  decimal_text(value * i128(@digits), @exponent)
}

// The float is taken as the shortest decimal that stands for it. Returns none if it isn't finite.
pub fn Scale.times_float(self, value: F64) -> Text? {
  (digits, exponent) = try value.decimal_digits()
  decimal_text(i128(digits) * i128(@digits), exponent + @exponent)
}

fn decimal_text(digits: i128, exponent: Int) -> Text {
  if digits == 0 { return "0" }
  if exponent.abs() > max_plain_exponent { return "{digits}e{exponent}" }
  if exponent >= 0 { return "{digits}{"0".repeat(exponent)}" }

  places = -exponent
  padded = "{digits.abs()}".pad_start(places + 1, '0')
  sign = if digits < 0 { "-" } else { "" }
  "{sign}{padded.first_bytes(padded.size - places)}.{padded.last_bytes(places)}"
}
