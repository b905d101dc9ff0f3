test "a star stands for any run of characters, or none" {
  expect fits("scene.*", each("scene.", "scene.brb", "scene.a.b", "scene.é\n"))
  expect fits(each("*", "**", "*.brb", "s*.*b", "*scene.brb*"), "scene.brb")
  expect fits("*", "")
}

test "a pattern has to fit the whole name" {
  expect not fits("scene.*", each("scene", "my.scene.brb", "Scene.brb"))
  expect not fits("*.brb", "scene.brb.done")
  expect not fits("ab*ba", "aba")
}

test "no other character is special, and nor is a star in the name" {
  expect not fits(each("a?*", "a[bc]*", "a.*", `a\*`), "ab")
  expect fits(`a?[b]\*`, `a?[b]\c`)
  expect not fits("scene.brb", "scene.*") and fits("scene.*", "scene.*")
}

test "many stars don't take exponential time" {
  expect not fits("*a".repeat(100) + "b", "a".repeat(1000))
}

expect is_catch_all("*") and is_catch_all("**")
expect not is_catch_all("") and not is_catch_all("*.*")
