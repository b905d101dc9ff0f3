import ./samples { if_scene, on }
import ./scripts { Edits }

fn delivered(scene: Str, take edits: Edits) -> Text {
  subscriptions = [Subscription { ..on("go", "edit", [if_scene("brb", 2), :work]), edits }]
  fields: Map<Text, Value?> = Map.of_pairs([("scene", :text(scene)), ("volume", :number(3.0))])
  "{Listeners(subscriptions).as_delivered("go", Contents { fields, is_complete: true })}"
}

test "only what a handler may change is forgotten" {
  expect delivered("brb", :fields(["volume", "seen"])) == `{scene="brb", seen=?, volume=?}`
  expect delivered("brb", :anything) == `{…}`
}

test "a handler that's left out changes nothing" {
  expect delivered("live", each(Edits.anything, :fields(["volume"]))) == `{scene="live", volume=3}`
}

test "patterns and names are listed together, in the order of their subscriptions" {
  subscriptions = ["a.*", "a.b", "b*", "*", "a.b", "a.*"].map(event => on(event, "f", [:work]))
  expect Listeners(subscriptions).of("a.b") == [0, 1, 3, 4, 5]
  expect Listeners(subscriptions).of("a.*") == [0, 3, 5]
}
