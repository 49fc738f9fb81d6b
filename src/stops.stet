// An offset in stops, as a printer writes it: "1", "+1/3", "-5/6".
import ./timing { Twelfths }

pub data Stops { twelfths: Twelfths }

pub Stops is Shown {
  fn text(self) -> Text {
    if @twelfths % 12 == 0 { return "{@twelfths / 12}" }
    divisor = @twelfths.abs().gcd(12)
    "{@twelfths / divisor}/{12 / divisor}"
  }
}

pub Stops is FromText {
  misfit = "must be from -30 to 30 stops, in whole twelfths, as in 1, 1/3 or -5/6"

  fn read(text: Str) -> Stops? {
    (above, below) = text.cut('/')
    numerator = try above.to_int()
    denominator = try (below else "1").to_u64()
    scaled = i128(numerator) * 12
    if denominator == 0 or scaled % i128(denominator) != 0 { return none }
    Stops { twelfths: try Twelfths.of(try Int.of(scaled / i128(denominator))) }
  }
}
