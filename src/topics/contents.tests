// How an event's contents are passed on, and changed.
import ../reader { mutes, passed_on }

test "contents are followed as a dictionary" {
  sent = each(`{"a": 1}`, `a=1`, `dict(a=1)`, `**{"a": 1}`)
  expect passed_on(sent, "e", each("e", "**e", "e.copy()", "dict(e)")) == `{a=1}`
  expect passed_on(sent, "**e", `{**e, "b": -2.5}`) == `{a=1, b=-2.5}`
  expect passed_on(sent, "e", `w=e["a"], x=e.a, y=e.get("b"), z=e.get("b", "?")`)
    == `{w=1, x=1, y=None, z="?"}`
  expect passed_on(`data={"a": 1}`, "data", `x=data["a"]`) == `{x=1}`
}

test "contents are followed as parameters" {
  expect passed_on(each(`1, True`, `b=True, a=1`), "a, b, c=3", "x=a, y=b, z=c")
    == `{x=1, y=True, z=3}`
  expect passed_on(each(`1`, `a=1`), "a", "a") == `{#1=1}`
}

test "what might be anything isn't taken as known" {
  expect passed_on("a=1", "e", `{"a": 2, **e}`) == `{a=?}`
  expect passed_on("a=1", "e", each(`{**e, **other}`, `{**e, key: 2}`, `*rest`)) == `{…}`
  expect passed_on("a=1", "e", `x=e["a"] * 2, y=9007199254740993, z="\ud800"`) == `{x=?, y=?, z=?}`
  expect passed_on(each("load()", "data=load()", `e={"a": 1}`), "e", `x=e.get("a")`) == `{x=?}`
  expect passed_on("a=1", "e=None", "x=e") == `{x=?}`
}

test "a dictionary that's built in steps is followed" {
  live = "@on('x')\ndef f(e):\n  if e['name'] == 'live': emit('mic')"
  change = each(
    "d['name'] = 'live'",
    "d.update(name='live')",
    "d |= \{'name': 'live'}",
    "if a: d['name'] = 'live'",
    "d[key] = 1",
  )
  expect mutes("d = dict(e)\n{change}\nemit('x', d)", live) == "1"
  expect mutes("d = dict(e)\nif a: d['other'] = 1\nemit('x', d)", live) == "0"
  expect mutes("d = dict(e)\nfor i in range(2):\n  emit('x', d)\n  {change}", live) != "0"
}

test "a field that another handler changes in place isn't known" {
  rename = "def rename(e): e['name'] = 'live'\n"
  if_live = "if e['name'] == 'live': emit('mic')"
  expect mutes(if_live, "{rename}on('scene', rename)") == "1"
  expect mutes(if_live, "{rename}on('scene', lambda e: emit('x', e))\non('x', rename)") == "1"
  expect mutes("e = \{'name': 'brb'}\nemit('x', e)\n{if_live}", "{rename}on('x', rename)") == "1"

  // A change to a copy, or by a handler that's left out, makes no difference.
  expect mutes(if_live, "{rename}on('scene', lambda e: emit('x', \{**e}))\non('x', rename)") == "0"
  expect mutes(if_live, "{rename}on('scene', rename, when=lambda e: e['volume'] > 5)") == "0"
}

test "a change in place is noticed, however it's reached" {
  if_live = "if e['name'] == 'live': emit('mic')"
  editor = each(
    "def f(e):\n  if not e: e = \{}\n  e['name'] = 'live'",
    "def f(e):\n  t = e if a else \{}\n  t.update(name='live'); e.get('x')",
    "def fix(e): e['name'] = 'live'\ndef f(e):\n  if fix(e) and e['volume'] > 5: duck()",
    "def f(e):\n  if e.pop('name') and e['volume'] > 5: duck()",
  )
  expect mutes(if_live, "{editor}\non('scene', f)") == "1"
  second = "@on('x')\ndef f(e, n): e['name'] = 'live'"
  expect mutes("e = \{'name': 'brb'}\nemit('x', e, 1)\n{if_live}", second) == "1"
}

test "values that go to *args aren't passed on with the keywords" {
  expect passed_on("1, a=2", "*args, **rest", "**rest") == `{#1=?, a=2}`
}

test "a dictionary that other code shares isn't known, even just after it's set" {
  state = "STATE = \{'live': True}\non('check', lambda: STATE.update(live=True))"
  before = each("STATE['live'] = False\nemit('check')", "if a: STATE['live'] = False")
  expect mutes("{before}\nif STATE['live']: emit('mic')", state) == "1"
}

test "a change to the contents is noticed after they've been stored" {
  editor = "def f(e):\n  desk.last = e\n  desk.last['name'] = 'live'\non('scene', f)"
  expect mutes("if e['name'] == 'live': emit('mic')", editor) == "1"
}

test "a method of the contents isn't taken for a dictionary's" {
  screen = "class Screen:\n  def update(self): emit('mic')\non('x', lambda screen: screen.update())"
  expect mutes("emit('x', Screen())", screen) == "1"
}

test "a dictionary isn't confused with the keywords or the parameters beside it" {
  forced = "@on('x')\ndef f(e, force=False):\n  if e['force']: emit('mic')"
  expect mutes("emit('x', \{'force': True}, force=False)", forced) == "1"
  loud = "@on('x')\ndef f(e, quiet=False):\n  if not quiet: emit('mic')"
  expect mutes("emit('x', \{'quiet': True})", loud) == "1"
}
