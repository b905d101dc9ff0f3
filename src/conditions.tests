import ./contents { Field }

fn brb(is_complete: Bool) -> Contents {
  Contents { fields: Map.of_pairs([("scene", :text("brb")), ("volume", none)]), is_complete }
}

fn scene_is(name: Str) -> Condition {
  :compared(:field(Field { name: "scene" }), :equal, :literal(:text(name)))
}

test "a known field settles a comparison" {
  expect scene_is("brb").decide(brb(false)) == true
  expect scene_is("live").decide(brb(false)) == false
  expect Condition.negated(scene_is("live")).decide(brb(false)) == true
  expect scene_is("live").decide(Contents {}) is none
}

test "one side can settle an and or an or" {
  unknown = Condition.truthy(:opaque)
  expect Condition.both(unknown, scene_is("live")).decide(brb(true)) == false
  expect Condition.both(unknown, scene_is("brb")).decide(brb(true)) is none
  expect Condition.either(scene_is("brb"), unknown).decide(brb(true)) == true
  expect Condition.either(scene_is("live"), unknown).decide(brb(true)) is none
}

test "a fallback is only used for a field that's surely missing" {
  synced = Condition.truthy(:field(Field { name: "synced", fallback: :null }))
  expect synced.decide(brb(true)) == false
  expect synced.decide(brb(false)) is none
  expect synced.decide(Contents { fields: Map.of_pairs([("#1", none)]), is_complete: true }) is none
  expect Condition.truthy(:field(Field { name: "volume", fallback: :null })).decide(brb(true))
    is none
}

test "a key is present, missing or in doubt" {
  expect Condition.has_key("scene").decide(brb(false)) == true
  expect Condition.has_key("mic").decide(brb(true)) == false
  expect Condition.has_key("mic").decide(brb(false)) is none
  expect Condition.has_key("volume").decide(brb(true)) is none
}

test "a parameter is found by its name or its position" {
  known = Contents { fields: Map.of_pairs([(each("muted", "#2"), :flag(true))]) }
  expect Condition.truthy(:field(Field { name: "muted", position: "#2" })).decide(known) == true
}
