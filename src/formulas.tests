import ./contents { Field }

fn field(name: Str) -> Formula { :operand(:field(Field { name }), ["Scene"]) }

// Works out a formula of the fields `a` and `b`.
fn given(formula: Formula, take a: Value?, take b: Value? = none) -> Value? {
  formula.work_out(Contents { fields: Map.of_pairs([("a", a), ("b", b)]) })
}

fn both(operator: Operator) -> Formula { :combined(field("a"), operator, field("b")) }

test "whole numbers are added and subtracted" (a: i32, b: i32) {
  (left, right) = (Value.number(F64(a)), Value.number(F64(b)))
  expect given(both(:plus), left, right) == :number(F64(Int(a) + b))
  expect given(both(:minus), left, right) == :number(F64(Int(a) - b))
}

test "a result of 2^53 or more in size isn't known" {
  sign = each(1.0, -1.0)
  large = Value.number(sign * 9_007_199_254_740_990.0)
  expect given(both(:plus), large, :number(sign)) == :number(sign * 9_007_199_254_740_991.0)
  expect given(both(:plus), large, :number(sign * 2.0)) is none
  expect given(both(:minus), large, :number(sign * -2.0)) is none
}

test "nothing but a whole number goes with one in a sum" {
  others: List<Value?> = [none, :number(0.5), :flag(true), :null, :text("1")]
  other = others[each(0..others.size)]
  sum = both(each(Operator.all))
  expect given(sum, :number(1.0), other) is none and given(sum, other, :number(1.0)) is none
  expect given(sum, :number(0.5), :number(0.5)) is none
}

test "texts are joined, up to 10,000 characters" {
  expect given(both(:plus), :text("cam"), :text("2")) == :text("cam2")
  expect given(both(:minus), :text("cam"), :text("m")) is none
  expect given(both(:plus), :text("é".repeat(9999)), :text("é")) == :text("é".repeat(10_000))
  expect given(both(:plus), :text("é".repeat(9999)), :text("ab")) is none
}

test "an f-string takes text and whole numbers" {
  expect given(:formatted(field("a")), :text("É")) == :text("É")
  expect given(:formatted(both(:minus)), :number(1.0), :number(3.0)) == :text("-2")
  expect given(:formatted(field("a")), each(Value.number(2.5), Value.flag(true), Value.null))
    is none
}

test "a text method applies to all that has been built, if it's ASCII text" {
  loud = Formula.converted(both(:plus), :upper)
  expect given(loud, :text("cam"), :text("a")) == :text("CAMA")
  expect given(loud, :text("cam"), :text("é")) is none
  expect given(loud, :number(1.0), :number(2.0)) is none
}

test "a plain Enum's member isn't text" {
  expect given(each(both(:plus), Formula.formatted(field("a"))), :text("Scene.BRB"), :text(""))
    is none
}
