expect parse("brb") == :text("brb")
expect parse("") == :text("")
expect parse("'") == :text("'")
expect parse("'12'") == :text("12")
expect parse("\"True\"") == :text("True")
expect parse("-1.5") == :number(-1.5)
expect parse("9007199254740991") == :number(9_007_199_254_740_991.0)
expect parse("9007199254740993") is none and parse("-9007199254740993") is none
expect parse("nan") == :text("nan")
expect parse("true") == :flag(true) and parse("False") == :flag(false) and parse("None") == :null

test "True equals 1, but isn't the same object" {
  expect compare(:flag(true), :equal, :number(1.0)) == true
  expect compare(:flag(true), :same, :number(1.0)) == false
  expect compare(:flag(true), :same, :flag(true)) == true
}

test "values of different kinds are unequal, and have no order" {
  expect compare(:text("1"), :equal, :number(1.0)) == false
  expect compare(:null, :equal, :flag(false)) == false
  expect compare(:null, :equal, :null) == true
  expect compare(:null, :less, :number(1.0)) is none
}

test "different values are written differently" (a: Value, b: Value) {
  if a is :number(number) and number.is_nan() { return }  // No literal or argument is a NaN.
  if a != b { expect "{a}" != "{b}" }
}
