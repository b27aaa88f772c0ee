test "a figure has two decimals, and an exponent if it's a billion or more from zero" {
  (figure, written) = each(
    (0.0, "0.00"),
    (-0.004, "0.00"),
    (-0.005, "-0.01"),
    (-40.0, "-40.00"),
    (2_000.307, "2000.31"),
    (999_999_999.99, "999999999.99"),
    (1e9, "1.00e9"),
    (1_004_999_999.9, "1.00e9"),
    (1.005e9, "1.01e9"),
    (-4.2e12, "-4.20e12"),
    (3.6949e55, "3.69e55"),
    (9.994e99, "9.99e99"),
    (9.996e99, "1.00e100"),
    (F64.max_value(), "1.80e308"),
  )
  expect figure_text(figure) == written
}

test "any figure is short, and reads back as itself, to the digits that it shows" (figure: F64) {
  if figure.is_nan() or figure.abs() > 1e300 { return }
  written = figure_text(figure)
  slip = (written.to_float() else panic("a figure is a number")) - figure
  expect slip.abs() <= 0.005_001 * if figure.abs() < 1e9 { 1.0 } else { figure.abs() }
  expect written.size <= 14
}
