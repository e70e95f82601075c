import ./samples { figure }

test "a figure is read however a chemist or their program writes it" {
  text = each("0.000032", "0,000032", " 3.2e-5 ", "3,2E-05", "0.32D-04", ".32d-4", "3.2 × 10^−5")
  expect Figure.read(text) == Figure { value: 0.000032 }
}

test "what isn't one figure above zero is refused" {
  text = each("", "0", "-3e-5", "nan", "inf", "1e-31", "1e999", "3e", "1,000.5", "12 3e-5", "small")
  expect Figure.read(text) is none
}

test "a figure is printed with all of its digits" {
  expect figure("0.000032").pretty() == "3.2×10⁻⁵"
  expect figure("1.0000001e-12").pretty() == "1.0000001×10⁻¹²"
  expect figure("1200").pretty() == "1.2×10³"
  expect figure("2.50").pretty() == "2.5"
  expect figure("1e-8").text() == "1e-8"
}

test "a figure reads back as it was saved" (value: Magnitude) {
  expect Figure.read(Figure { value }.text()) == Figure { value }
}
