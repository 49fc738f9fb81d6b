fn twelfths_in(text: Str) -> Int? { Stops.read(text)?.twelfths }

test "reads whole stops and fractions" {
  expect twelfths_in("0") == 0 and twelfths_in("2") == 24 and twelfths_in("-30") == -360
  expect twelfths_in("+1/3") == 4 and twelfths_in("-5/6") == -10 and twelfths_in("2/24") == 1
}

test "refuses what it can't hold exactly" {
  expect twelfths_in(each("", "/", "1/", "/3", "1/0", "1/-3", "1/5", "0.33", "1 1/3", "1/3/1"))
    is none
}

test "any fraction is read exactly, or refused if no offset equals it" {
  offsets = List.filled_by(721, i => i - 360)
  for denominator in 1..=24 {
    for numerator in -400..=400 {
      equal = offsets.first_where(twelfths => twelfths * denominator == numerator * 12)
      expect twelfths_in("{numerator}/{denominator}") == equal
    }
  }
}

test "refuses an offset that's too large" {
  expect twelfths_in(each("31", "-361/12", "9223372036854775807", "-9223372036854775808")) is none
}

test "prints in lowest terms, and reads that back" {
  expect [0, 4, -10, 18, -24].map(n => "{Stops { twelfths: n }}")
    == ["0", "1/3", "-5/6", "3/2", "-2"]
  for twelfths in -360..=360 { expect twelfths_in("{Stops { twelfths }}") == twelfths }
}
