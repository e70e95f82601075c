// An error or a target, as chemists write one. It's always above zero, so it fits on a log scale.

pub type Magnitude = F64 where 1e-30 <= it <= 1e30

pub data Figure { value: Magnitude }

pub Figure is Shown, FromText {
  misfit = "must be a figure above zero, such as 3.2e-5 or 0,000032"

  // As it would be typed, such as 3.2e-5.
  fn text(self) -> Text {
    (mantissa, exponent) = @parts()
    "{mantissa}e{exponent}"
  }

  fn read(text: Str) -> Figure? {
    var plain = text.trim().lower_ascii().replace(",", ".").replace("−", "-")
    for sign in ["×", "x", "*", "·"] { plain = plain.replace(" {sign} ", sign) }
    for mark in exponent_marks { plain = plain.replace(mark, "e") }
    Figure { value: try Magnitude.of(try plain.to_float()) }
  }
}

// Other ways to write the "e" of 3.2e-5. Fortran programs print a D.
const exponent_marks: [Str] = ["×10^", "x10^", "*10^", "·10^", "d"]

// As it would be printed, such as 3.2×10⁻⁵. No digit is dropped, since the last may be what makes
// it a new low.
pub fn Figure.pretty(self) -> Text {
  (mantissa, exponent) = @parts()
  if exponent == 0 { mantissa } else { "{mantissa}×{power_of_ten(exponent)}" }
}

fn Figure.parts(self) -> (Text, Int) {
  (number, scale) = @value.decimal_digits() else panic("a Magnitude is finite")
  var digits: Text = "{number}"
  exponent = scale + digits.size - 1
  while digits.size > 1 and digits.ends_with("0") { digits.truncate(digits.size - 1) }
  (if digits.size == 1 { digits } else { "{digits[..1]}.{digits[1..]}" }, exponent)
}

const superscripts: [Str] = ["⁰", "¹", "²", "³", "⁴", "⁵", "⁶", "⁷", "⁸", "⁹"]

pub fn power_of_ten(exponent: Int) -> Text {
  var raised: Text = "{exponent}"
  for digit, superscript in superscripts { raised = raised.replace("{digit}", superscript) }
  "10{raised.replace("-", "⁻")}"
}
