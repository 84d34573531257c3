import json

fn factor(text: Str) -> Scale { parse(text) else panic("a test's scale is a number") }

expect factor("0.1").times_integer(3) == "0.3"
expect factor("0.001").times_integer(-42) == "-0.042"
expect factor("-2.5").times_integer(4) == "-10.0"
expect factor("1e3").times_integer(7) == "7000"
expect factor("0.01").times_integer(0) == "0"
expect factor("1e-40").times_integer(15) == "15e-40"
expect unscaled.times_integer(0xffff_ffff_ffff_ffff) == "18446744073709551615"

expect factor("0.999999999999999").times_integer(-0x8000_0000_0000_0000)
  == "-9223372036854766584.627963145224192"

expect factor("0.1").times_float(-1.25) == "-0.125"
expect factor("1e6").times_float(0.000123) == "123"
expect unscaled.times_float(F64.nan()) is none
expect unscaled.times_float(F64.infinity()) is none

test "a scale is a finite number other than 0" {
  expect parse(each("", "0", "-0.0", "1e-999", "1e999", "nan", "inf", "0,5", "half")) is none
}

test "a product reads back as the nearest float to the exact answer" (
  value: i32,
  digits: i16,
  exponent: i8,
) {
  if digits == 0 { return }
  text = factor("{digits}e{exponent}").times_integer(i128(value))
  expect text.to_float() == F64.from_decimal(Int(value) * Int(digits), Int(exponent))
}

test "an unscaled float reads back as itself" (value: F64) {
  expect unscaled.times_float(value)?.to_float() == if value.is_finite() { value } else { none }
}

type FifteenDigits = Int where 100_000_000_000_000 <= it <= 999_999_999_999_999

test "a factor of 15 significant digits is read exactly" (digits: FifteenDigits, exponent: i8) {
  if digits % 10 == 0 { return }
  expect factor("{digits}e{exponent}") == Scale { digits, exponent: Int(exponent) }
}

test "a product is a number by JSON's rules" (value: Int, digits: i16, exponent: i8) {
  if digits == 0 { return }
  text = factor("{digits}e{exponent}").times_integer(i128(value))
  expect json.parse(text).root().value() is :number(_)
}
