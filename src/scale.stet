// Scale factors. They're applied in decimal, so 3 times 0.1 is written as 0.3 and not as
// 0.30000000000000004, and a 64-bit integer keeps all of its digits.

// Numbers with a larger power of ten than this, either way, are written with an exponent.
const max_plain_exponent = 30

type FactorDigits = Int where -100_000_000_000_000_000 < it < 100_000_000_000_000_000
type Exponent = Int where -400 <= it <= 400

// Holds any of IPFIX's integers, signed or not.
pub type Integer = i128 where -0x8000_0000_0000_0000 <= it <= 0xffff_ffff_ffff_ffff

// The factor is `digits` times ten to the power of `exponent`.
pub type Scale { digits: FactorDigits, exponent: Exponent }

pub const unscaled: Scale = Scale { digits: 1, exponent: 0 }

// Returns none unless the text is a finite number other than 0.
pub fn parse(text: Str) -> Scale? {
  (digits, exponent) = try (try text.to_float()).decimal_digits()
  if digits == 0 { none } else { Scale { digits, exponent } }
}

// Returns the product as a JSON number.
pub fn Scale.times_integer(self, value: Integer) -> Text {
  claim @is_product(result, value, 0)

  decimal_text(value * i128(@digits), @exponent)
}

// The float is taken as the shortest decimal that stands for it. Returns none if it isn't finite.
pub fn Scale.times_float(self, value: F64) -> Text? {
  claim @is_float_product(result, value)

  (digits, exponent) = try value.decimal_digits()
  decimal_text(i128(digits) * i128(@digits), exponent + @exponent)
}

// These have room for any value times any factor.
type ProductDigits = i128 where -(1 << 121) < it < 1 << 121
type ProductExponent = Int where -800 <= it <= 800

fn decimal_text(digits: ProductDigits, exponent: ProductExponent) -> Text {
  claim stands_for(result, digits, exponent)

  if digits == 0 { return "0" }
  if exponent.abs() > max_plain_exponent { return "{digits}e{exponent}" }

  if exponent >= 0 {
    // Each zero multiplies the number by ten.
    proof zeros_read_back(digits, exponent)
    prove "0".repeat(exponent) == repeated_byte('0', exponent)
    return "{digits}{"0".repeat(exponent)}"
  }

  places = -exponent
  padded = "{digits.abs()}".pad_start(places + 1, '0')
  sign = if digits < 0 { "-" } else { "" }

  // `pad_start` counts characters and not bytes, and its zeros don't change the number.
  proof each_digit_is_a_char(decimal(max(digits, -digits)))
  proof point_reads_back(digits, places, padded)
  "{sign}{padded.first_bytes(padded.size - places)}.{padded.last_bytes(places)}"
}

// What follows says which number a text stands for, for the claims above.

// Whether the text is exactly this factor times `digits` times ten to the power of `exponent`.
pub spec fn Scale.is_product(self, text: [u8], digits: Int, exponent: Int) -> Bool {
  stands_for(text, digits * @digits, exponent + @exponent)
}

pub spec fn Scale.is_float_product(self, text: Text?, value: F64) -> Bool {
  (digits, exponent) = value.decimal_digits() else return text is none
  text is some(written) and @is_product(written, digits, exponent)
}

// A negative `power` is 1, so only the side with the larger exponent is multiplied.
spec fn stands_for(text: [u8], digits: Int, exponent: Int) -> Bool {
  number_in(text) is some((read_digits, read_exponent))
    and read_digits * Int(10).power(read_exponent - exponent)
      == digits * Int(10).power(exponent - read_exponent)
}

// Reads a number such as 15e-40, -0.042 or 7000, as its digits and their power of ten.
spec fn number_in(text: [u8]) -> (Int, Int)? {
  if text.find('e') is some(at) {
    (try parsed_int(text[..at]), try parsed_int(text[at + 1..]))
  } else if text.find('.') is some(at) {
    (try parsed_int(text[..at] + text[at + 1..]), at + 1 - text.size)
  } else {
    (try parsed_int(text), 0)
  }
}

proof fn zeros_multiply(front: [u8], count: Int) {
  require count >= 0
  claim value_of_digits(front + repeated_byte('0', count), 10)
    == value_of_digits(front, 10) * Int(10).power(count)

  if count > 0 { zeros_multiply(front, count - 1) }
}

proof fn zeros_read_back(digits: Int, count: Int) {
  require count >= 0
  claim number_in(signed_decimal(digits) + repeated_byte('0', count))
    == (digits * Int(10).power(count), 0)

  size = max(digits, -digits)
  zeros_multiply(decimal(size), count)
}

proof fn each_digit_is_a_char(text: [u8]) {
  require every byte in text { '0' <= byte <= '9' }
  claim text.char_count() == text.size

  if text.size > 0 { each_digit_is_a_char(text[..text.size - 1]) }
}

proof fn point_reads_back(digits: Int, places: Int, padded: [u8]) {
  require places > 0, padded == zero_padded(max(digits, -digits), places + 1)
  claim number_in(
    (if digits < 0 { "-" } else { "" })
      + padded[..padded.size - places]
      + "."
      + padded[padded.size - places..]
  ) == (digits, -places)

  int_reads_back(max(digits, -digits), places + 1)
}
