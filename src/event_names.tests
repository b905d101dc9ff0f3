import ./contents { Field }

fn with_key(take value: Value?) -> Contents { Contents { fields: Map.of_pairs([("key", value)]) } }

fn light(is_formatted: Bool) -> Name {
  :joined(:fixed("light."), :part(Part { term: :field(Field { name: "key" }), is_formatted }))
}

test "a name is known if each part is known text" {
  name = light(each(true, false))
  expect name.build(with_key(:text("É"))) == "light.É"
  expect name.build(with_key(each(none, some(Value.flag(true)), some(Value.null)))) is none
  expect name.build(Contents {}) is none
}

test "only an f-string gives the digits of a number, and only of a whole one" {
  expect light(true).build(with_key(:number(-3.0))) == "light.-3"
  expect light(true).build(with_key(:number(9_007_199_254_740_991.0))) == "light.9007199254740991"
  expect light(true).build(with_key(:number(2.5))) is none
  expect light(false).build(with_key(:number(3.0))) is none
}

test "a text method applies to all that has been built" {
  expect Name.converted(light(true), [:strip, :upper]).build(with_key(:text(" a "))) == "LIGHT. A"
}
