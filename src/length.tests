test "each way to write a length" {
  expect parse("13 mm") == Length { nanometers: 13_000_000, written: "13 mm" }
  expect parse("1.5CM") == Length { nanometers: 15_000_000, written: "1.5 cm" }
  expect parse(".05 mm").nanometers == 50_000
  expect parse("0 mm").nanometers == 0
  expect parse("1/64 in").nanometers == 396_875
  expect parse("1 1/4 in") == Length { nanometers: 31_750_000, written: "1 1/4 in" }
}

test "inches and millimeters compare exactly" {
  expect parse("1/2 in").nanometers == parse("12.7 mm").nanometers
  expect parse("1/2 in").nanometers < parse("12.700001 mm").nanometers
}

test "what isn't plainly a length is refused" {
  text = each(
    "",
    "13",
    "mm",
    "-3 mm",
    "+3 mm",
    "1,5 mm",
    "1. mm",
    "1.2.3 mm",
    "1e3 mm",
    "3 m",
    "1 2 mm",
    "1/0 in",
    "11/4 in",
    "1 5/4 in",
    "1.5/2 in",
  )
  expect parse(text) fails LengthError.malformed
}

test "a length is never rounded or wrapped" {
  expect parse(each("1/3 in", "1.0000001 mm")) fails LengthError.inexact
  expect parse(
    each(
      "9223372036854775807 1/2 in",
      "922337203685477580.8 mm",
      "9223372036854775807 mm",
      "99999999999999999999 mm",
      "0.0000000000000000001 in",
    )
  ) fails LengthError.too_large
}

test "hundredths of a millimeter read back" (hundredths: u32) {
  expect parse("{hundredths / 100}.{Int(hundredths % 100).zero_pad(2)} mm").nanometers
    == Int(hundredths) * 10_000
}

test "a decimal in any unit is exact, and is shown as it was written" (whole: u16, part: u16) {
  (unit, nanometers) = each(("mm", 1_000_000), ("cm", 10_000_000), ("in", 25_400_000))
  written = "{whole}.{Int(part).zero_pad(5)} {unit}"
  expect parse(written)
    == Length { nanometers: (Int(whole) * 100_000 + part) * nanometers / 100_000, written }
}

test "a fraction of an inch is exact, or else refused" (whole: u8, above: u8, below: u8) {
  written = "{whole} {above}/{below} in"
  scaled = (Int(whole) * below + above) * 25_400_000
  if above >= below {
    expect parse(written) fails LengthError.malformed
  } else if scaled % below != 0 {
    expect parse(written) fails LengthError.inexact
  } else {
    expect parse(written) == Length { nanometers: scaled / below, written }
  }
}
