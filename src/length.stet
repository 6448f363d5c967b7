// Lengths of hair, as a groomer writes them: 13 mm, 1.5 cm, 3/8 in or 1 1/4 in.

// A nanometer is small enough that metric lengths and fractions down to 1/64 in are whole numbers.
// So lengths compare exactly, and no rounding can let a short guard meet a minimum.
pub data Length { nanometers: Int, written: Text }

pub table LengthError | message: Str {
  malformed           | "expected a length such as 13 mm, 1.5 cm, 3/8 in or 1 1/4 in"
  inexact             | "that length would have to be rounded, so write it as a short decimal"
  too_large           | "that length has too many digits"
}

table Unit   | symbol: Str | nanometers: Int {
  millimeter | "mm"        | 1_000_000
  centimeter | "cm"        | 10_000_000
  inch       | "in"        | 25_400_000
}

data Fraction { numerator: Int, denominator: Int } where denominator > 0

pub fn parse(text: Str) -> Length {
  lowered = text.lower_ascii()
  for unit in Unit.all {
    amount = (lowered.strip_suffix(unit.symbol) else continue).trim()
    nanometers = to_nanometers(parse_amount(amount), unit)
    return Length { nanometers, written: "{amount} {unit.symbol}" }
  }

  fail LengthError.malformed
}

fn to_nanometers(amount: Fraction, unit: Unit) -> Int {
  // Nothing is rounded.
  claim if succeeds {
    result * amount.denominator == amount.numerator * unit.nanometers
  }

  scaled = amount.numerator.checked_mul(unit.nanometers) else fail LengthError.too_large
  if scaled % amount.denominator != 0 { fail LengthError.inexact }
  scaled / amount.denominator
}

fn parse_amount(text: Str) -> Fraction {
  if text.cut(' ') is (whole, some(rest)) {
    part = parse_fraction(rest)
    return add(parse_whole(whole), part)
  }

  if text.cut('.') is (whole, some(places)) {
    numerator = parse_whole(places)
    denominator = Int(10).checked_pow(places.size) else fail LengthError.too_large
    return add(if whole.is_empty() { 0 } else { parse_whole(whole) }, Fraction {
      numerator,
      denominator,
    })
  }

  if text.has('/') { return parse_fraction(text) }
  Fraction { numerator: parse_whole(text), denominator: 1 }
}

// An improper fraction is refused, since "11/4 in" is likely a slip for "1 1/4 in".
fn parse_fraction(text: Str) -> Fraction {
  (above, some(below)) = text.cut('/') else fail LengthError.malformed
  numerator = parse_whole(above)
  denominator = parse_whole(below)
  if denominator <= numerator { fail LengthError.malformed }
  Fraction { numerator, denominator }
}

fn parse_whole(digits: Str) -> Int {
  if digits.is_empty() or not digits.bytes.all(byte => byte.is_digit()) {
    fail LengthError.malformed
  }

  digits.to_int() else fail LengthError.too_large
}

fn add(whole: Int, part: Fraction) -> Fraction {
  scaled = whole.checked_mul(part.denominator) else fail LengthError.too_large
  numerator = scaled.checked_add(part.numerator) else fail LengthError.too_large
  Fraction { numerator, denominator: part.denominator }
}
