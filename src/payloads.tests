import ./contents { Field }

fn brb() -> Contents { Contents { fields: Map.of_pairs([("scene", :text("brb"))]) } }

test "a payload's own fields replace the ones that it passes on" {
  fields: Map<Text, Formula> =
    Map.of_pairs([("scene", :term(:opaque)), ("was", :term(:field(Field { name: "scene" })))])
  expect Payload { base: :received, fields }.build(brb())
    == Contents { fields: Map.of_pairs([("scene", none), ("was", :text("brb"))]) }
}

test "only a payload that was read in full is complete" {
  expect Payload { base: :empty }.build(brb()) == Contents { is_complete: true }
  expect Payload { base: :unreadable }.build(brb()) == Contents { is_complete: false }
}

test "a lone parameter passes on the field that it's named for, or else everything" {
  expect Payload { base: :parameter("event") }.build(brb()) == brb()
  expect Payload { base: :parameter("scene") }.build(brb()).fields
    == Map.of_pairs([("#1", :text("brb"))])
}
