import ./words { IntegerType }

test "each way to write a number" {
  (text, expected) = each(
    ("010", "10"),
    ("1_000", "1000"),
    ("-0xfF", "-255"),
    ("10^9", "1000000000"),
    ("2^64-1", "18446744073709551615"),
    ("-2^7+1", "-127"),
    ("-2^7-1", "-129"),
    ("-0", "0"),
  )
  expect Number.read(text) is some(number) and "{number}" == expected
}

test "text that's malformed, or has too large an exponent, isn't a number" {
  expect Number.read(
    each(
      "",
      "-",
      "--1",
      "+1",
      "_",
      "0x",
      "1.5",
      "1e9",
      " 1",
      "5-1",
      "3^2",
      "2^",
      "2^-1",
      "2^65537",
      "2^3^4",
      "2^3-",
      "2^3-1-1",
      "é",
    )
  ) is none
}

test "a number reads back" (n: Int) {
  expect Number.read("{n}") == Number { value: Integer.from_int(n) }
}

test "the ends of any word can be written as powers" (bits: WordBits) {
  unsigned = IntegerType { bits }.range()
  signed = IntegerType { bits, is_signed: true }.range()
  expect Number.read("2^{bits}-1")?.value == unsigned.high
  expect Number.read("-2^{bits - 1}")?.value == signed.low
  expect Number.read("2^{bits - 1}-1")?.value == signed.high
}

test "a fraction has both parts, and isn't negative" {
  expect Fraction.read("10^9/2^15") is some(fraction) and "{fraction}" == "1000000000/32768"
  expect Fraction.read(each("10", "1/", "/3", "1/0", "-1/3", "1/-3", "1/2/3")) is none
}

expect Constant.read("-1") is none

// A shift's message gives this limit too.
expect Shift.read("2^56") is not none and Shift.read("2^56+1") is none
