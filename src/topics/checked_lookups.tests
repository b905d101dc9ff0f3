// Where a lookup can't fail, and what the report says where it can.
import server/scenarios { run_command, write_file }
import ../loops { Verdict }
import ../main { expect_report, with_tool }
import ../reader { noted, verdict }

// S's keys are all in L, and ONE's in S.
const checked_tables = """
  S = \{1: 'a', 2: 'b'}
  L = \{3: 'c', 1: 'a', 2: 'b'}
  ONE = \{1: 'a'}
  """

// Returns the verdict on a loop that goes round, with a new key, if this body lets it.
fn verdict_after(body: Str) -> Verdict? {
  lines = body.lines().map(line => "  {line}").join("\n")
  verdict("play(e)\nemit('go', k=pick())", "{checked_tables}\ndef play(e):\n{lines}\n@on('go')")
}

test "a checked lookup is no guard, whichever table its statement reads first" {
  use = each(
    "emit(L[e.k], to=S[e.k])",
    "row = L[e.k]\n  emit(row, to=S[e.k])",
    "if L[e.k] != 'a': emit(S[e.k])",
    "emit(ONE.get(e.k) or \{2: 'b'}.get(e.k) or S[e.k])",
  )
  expect verdict_after("if e.k in S:\n  {use}") == :endless
  expect verdict_after("if e.k in L:\n  {use}") == :guarded
}

test "a key is checked by an equality, a list, a match, or two tests together" {
  check = each(
    "if e.k == 1:",
    "if e.k in (2, True):",
    "match e.k:\n  case 1 | 2:",
    "if e.k in L and e.k in [1, 2, 4]:",
  )
  expect verdict_after("{check} emit(S[e.k])") == :endless
  expect verdict_after("if e.k {each("!= 1", "in (1, 3)", "< 3")}: emit(S[e.k])") == :guarded
}

test "a check only counts for the same field, unchanged, whose default can't pass it" {
  expect verdict_after("if e.get('k') in S: emit(S[e['k']])") == :endless
  expect verdict_after("if e['k'] in S: emit(S[e.get('k')])") == :endless
  expect verdict_after("if e.get('k') in S and L[e['k']] != 'a': emit(S[e['k']])") == :endless
  expect verdict_after("k = e.get('k', pick())\nif k in S: emit(S[k])") == :endless
  expect verdict_after("if e.get('k', {each("1", "pick()")}) in S: emit(S[e.get('k')])") == :guarded
  expect verdict_after("if e.k in S:\n  e['k'] = e['j']\n  emit(S[e.k])") == :guarded
  expect verdict_after("k = e.k\nif k in S:\n  k = k.upper()\n  emit(S[k])") == :guarded
}

test "a check doesn't reach code that can run without it" {
  body = each(
    "try: assert e.k in S\nexcept AssertionError: emit(S[e.k])",
    "try:\n  if e.k not in S: return\nfinally: emit(S[e.k])",
    "while e.k not in S and busy(): log()\nemit(S[e.k])",
    "def need(k): assert k in S\nneed(e.k)\nemit(S[e.k])",
  )
  expect verdict_after(body) == :guarded
}

test "a checked get doesn't give a None that's used as a name, a row or a function" {
  above = "T = \{1: 'go'}\nP = \{1: ('go', 0)}\nF = \{1: lambda: emit('go', k=pick())}\n@on('go')"
  use = each("emit(T.get(e.k), k=pick())", "emit(P.get(e.k)[0], k=pick())", "F.get(e.k)()")
  expect verdict("if e.k in T: {use}\nelse: emit('go', k=pick())", above) == :endless
}

test "a check leaves each row its own note, even one that it rules out" {
  above = "{checked_tables}\n@on('go')"
  expect noted("if e.k in ONE: emit(ONE[e.k])", above) == ["a if e.k in ONE if e.k == 1"]
  expect noted("if e.k in ONE: emit(S.get(e.k, 'c'))", above) == [
    "a if e.k in ONE if e.k == 1",
    "b if e.k in ONE if e.k == 2",
    "c if e.k in ONE if e.k not in S",
  ]
}

test "a variable that's set and used under the same check is no guard" {
  expect verdict_after("if e.k in S: name = S[e.k]\nif e.k in S: emit(name)") == :endless
}

test "what follows a lookup that can fail says so, wherever the lookup is" {
  above = "{checked_tables}\n@on('go')"
  lookup = each(
    "if on: emit(S[e.k])",
    "if on: log()\nelif S[e.k] == 'z': log()",
    "for side in sides: emit(S[e.k])",
    "try: emit(S[e.k])\nexcept KeyError: return",
    "def play(): return emit(S[e.k])\nplay()",
  )
  expect noted("{lookup}\nemit('end')", above).last() is some(line)
    and line.starts_with("end if e.k in S")
  expect noted("on and emit(S[e.k])\nemit('end')", above).last() == "end unless on if e.k in S"
  expect noted("if on: emit(ONE[e.k])\nemit('end')", above).last() == "end if e.k == 1"
  expect noted("if on and L.get(e.k) == 'c': return\nemit('end')", above).last()
    == "end unless on and L.get(e.k) == 'c'"
  expect noted("if on:\n  if L.get(e.k) == 'c': return\nemit('end')", above).last()
    == "end if e.k not in [3]"
}

test "a lookup that can't fail, or can't keep the handler from going on, gives no note" {
  above = "{checked_tables}\n@on('go')"
  lookup = each(
    "if e.k in ONE: emit(S[e.k])",
    "if e.k in S: emit(L[e.k], to=S[e.k])",
    "if False: emit(S[e.k])",
    "if on: emit(S.get(e.k, 'c'))",
    "try: emit(S[e.k])\nexcept KeyError: log()",
    "if on: Timer(1, lambda: emit(S[e.k]))",
  )
  expect noted("{lookup}\nemit('end')", above).last() == "end"
  expect noted("if on:\n  emit(S[e.k])\n  return\nemit('end')", above).last() == "end unless on"
}

test "a checked table of one row has its note on the row's uses alone" {
  use = each("emit(ONE[e.k])", "name = ONE[e.k]\nemit(name)")
  expect noted("assert e.k in ONE\n{use}\nemit('end')", "{checked_tables}\n@on('go')")
    == ["a if e.k in ONE if e.k == 1", "end if e.k in ONE"]
}

test "a checked lookup doesn't guard a loop" with scenarios {
  script = """
    from rig import bus, obs
    SOUNDS = \{"brb": "sound.chime", "live": "sound.horn"}
    @bus.on("scene.changed")
    def on_scene(e):
        if e["scene"] in SOUNDS:
            bus.emit(SOUNDS[e["scene"]])
        bus.emit("screen.show", scene=e["scene"])
    @bus.on("screen.show")
    def keep_in_sync(e):
        bus.emit("scene.changed", scene=obs.current_scene())
    """

  stdout = """
    scene.changed \{scene="brb", …}
    └─ on_scene()  show.py:4
       ├─ sound.chime  [unheard]
       └─ screen.show \{scene="brb"}
          └─ keep_in_sync()  show.py:9
             └─ scene.changed \{scene=?}  [*1]
                └─ on_scene()  show.py:4
                   ├─ sound.chime  [if e['scene'] in SOUNDS; if e['scene'] == 'brb'; unheard]
                   ├─ sound.horn  [if e['scene'] in SOUNDS; if e['scene'] == 'live'; unheard]
                   └─ screen.show \{scene=?}
                      └─ keep_in_sync()  show.py:9
                         └─ scene.changed \{scene=?}  [loop 1 back to *1, cut here: NO GUARD]

    Most runs of each handler:
      unbounded  on_scene()      show.py:4  can fire more than once
      unbounded  keep_in_sync()  show.py:9  can fire more than once

    Loops:
      loop 1: NO GUARD
        scene.changed → on_scene() → screen.show  show.py:7
        screen.show → keep_in_sync() → scene.changed  show.py:10

    Unheard events:
      sound.chime: announced at show.py:6, but nothing subscribes
      sound.horn: announced at show.py:6, but nothing subscribes

    """

  expect_report("scene.changed show.py --with scene=brb", [("show.py", script)], stdout)
}

test "a checked lookup of a field that never changes is no condition on a loop" with scenarios {
  script = """
    from rig import bus, obs
    SOUNDS = \{"brb": "sound.chime", "live": "sound.horn"}
    @bus.on("scene.changed")
    def on_scene(e):
        if e["scene"] in SOUNDS:
            bus.emit(SOUNDS[e["scene"]])
        bus.emit("screen.show", scene=e["scene"])
    @bus.on("screen.show")
    def keep_in_sync(e):
        bus.emit("scene.changed", scene=e["scene"])
    """

  stdout = """
    scene.changed
    └─ on_scene()  show.py:4
       ├─ sound.chime  [if e['scene'] in SOUNDS; if e['scene'] == 'brb'; unheard]
       ├─ sound.horn  [if e['scene'] in SOUNDS; if e['scene'] == 'live'; unheard]
       └─ screen.show \{scene=?}  [*1]
          └─ keep_in_sync()  show.py:9
             └─ scene.changed \{scene=?}
                └─ on_scene()  show.py:4
                   ├─ sound.chime  [if e['scene'] in SOUNDS; if e['scene'] == 'brb'; unheard]
                   ├─ sound.horn  [if e['scene'] in SOUNDS; if e['scene'] == 'live'; unheard]
                   └─ screen.show \{scene=?}  [loop 1 back to *1, cut here: NO GUARD]

    Most runs of each handler:
      unbounded  on_scene()      show.py:4  can fire more than once
      unbounded  keep_in_sync()  show.py:9  can fire more than once

    Loops:
      loop 1: NO GUARD
        screen.show → keep_in_sync() → scene.changed  show.py:10
        scene.changed → on_scene() → screen.show  show.py:7

    Unheard events:
      sound.chime: announced at show.py:6, but nothing subscribes
      sound.horn: announced at show.py:6, but nothing subscribes

    """

  expect_report("scene.changed show.py", [("show.py", script)], stdout)
}

test "a lookup is checked under an else, and through a helper" with scenarios {
  script = """
    from rig import bus, obs
    SOUNDS = \{"brb": "sound.chime", "live": "sound.horn"}
    def play(name):
        if name not in SOUNDS:
            obs.log("no sound")
        else:
            bus.emit(SOUNDS[name])
    @bus.on("scene.changed")
    def on_scene(e):
        play(e["scene"].lower())
        bus.emit("screen.show", scene=e["scene"])
    @bus.on("screen.show")
    def keep_in_sync(e):
        bus.emit("scene.changed", scene=obs.current_scene())
    """

  stdout = """
    scene.changed
    └─ on_scene()  show.py:9
       ├─ sound.chime  [unless name not in SOUNDS; if name == 'brb'; unheard]
       ├─ sound.horn  [unless name not in SOUNDS; if name == 'live'; unheard]
       └─ screen.show \{scene=?}  [*1]
          └─ keep_in_sync()  show.py:13
             └─ scene.changed \{scene=?}
                └─ on_scene()  show.py:9
                   ├─ sound.chime  [unless name not in SOUNDS; if name == 'brb'; unheard]
                   ├─ sound.horn  [unless name not in SOUNDS; if name == 'live'; unheard]
                   └─ screen.show \{scene=?}  [loop 1 back to *1, cut here: NO GUARD]

    Most runs of each handler:
      unbounded  on_scene()      show.py:9   can fire more than once
      unbounded  keep_in_sync()  show.py:13  can fire more than once

    Loops:
      loop 1: NO GUARD
        screen.show → keep_in_sync() → scene.changed  show.py:14
        scene.changed → on_scene() → screen.show  show.py:11

    Unheard events:
      sound.chime: announced at show.py:7, but nothing subscribes
      sound.horn: announced at show.py:7, but nothing subscribes

    """

  expect_report("scene.changed show.py", [("show.py", script)], stdout)
}

test "a lookup is checked by an and, and by a table whose keys it all has" with scenarios {
  script = """
    from rig import bus, obs
    SOUNDS = \{"brb": "sound.chime", "live": "sound.horn"}
    VOLUMES = \{"brb": 3, "live": 8, "end": 1}
    @bus.on("scene.changed")
    def on_scene(e):
        if e["scene"] in SOUNDS and obs.is_streaming():
            bus.emit(SOUNDS[e["scene"]], volume=VOLUMES[e["scene"]])
        bus.emit("screen.show", scene=e["scene"])
    @bus.on("screen.show")
    def keep_in_sync(e):
        bus.emit("scene.changed", scene=obs.current_scene())
    """

  stdout = """
    scene.changed
    └─ on_scene()  show.py:5
       ├─ sound.chime \{volume=3}  [if e['scene'] in SOUNDS and obs.is_streaming(); if e['scene'] == 'brb'; unheard]
       ├─ sound.horn \{volume=8}  [if e['scene'] in SOUNDS and obs.is_streaming(); if e['scene'] == 'live'; unheard]
       └─ screen.show \{scene=?}  [*1]
          └─ keep_in_sync()  show.py:10
             └─ scene.changed \{scene=?}
                └─ on_scene()  show.py:5
                   ├─ sound.chime \{volume=3}  [if e['scene'] in SOUNDS and obs.is_streaming(); if e['scene'] == 'brb'; unheard]
                   ├─ sound.horn \{volume=8}  [if e['scene'] in SOUNDS and obs.is_streaming(); if e['scene'] == 'live'; unheard]
                   └─ screen.show \{scene=?}  [loop 1 back to *1, cut here: NO GUARD]

    Most runs of each handler:
      unbounded  on_scene()      show.py:5   can fire more than once
      unbounded  keep_in_sync()  show.py:10  can fire more than once

    Loops:
      loop 1: NO GUARD
        screen.show → keep_in_sync() → scene.changed  show.py:11
        scene.changed → on_scene() → screen.show  show.py:8

    Unheard events:
      sound.chime: announced at show.py:7, but nothing subscribes
      sound.horn: announced at show.py:7, but nothing subscribes

    """

  expect_report("scene.changed show.py", [("show.py", script)], stdout)
}

test "a loop has no guard if each row and the else go round it" with scenarios {
  script = """
    from rig import bus, obs
    SOUNDS = \{"brb": "sound.chime", "live": "sound.horn"}
    @bus.on("deck")
    def press(e):
        if e["key"] in SOUNDS:
            bus.emit(SOUNDS[e["key"]])
        else:
            bus.emit("sound.buzz")
    @bus.on("sound.*")
    def echo(e):
        bus.emit("deck", key=obs.last_key())
    """

  stdout = """
    deck
    └─ press()  show.py:4
       ├─ sound.chime  [if e['key'] in SOUNDS; if e['key'] == 'brb'; *2]
       │  └─ echo()  show.py:10
       │     └─ deck \{key=?}  [*1]
       │        └─ press()  show.py:4
       │           ├─ sound.chime  [if e['key'] in SOUNDS; if e['key'] == 'brb'; loop 1 back to *2, cut here: NO GUARD]
       │           ├─ sound.horn  [if e['key'] in SOUNDS; if e['key'] == 'live'; loop 1 back to *3, cut here: NO GUARD]
       │           └─ sound.buzz  [unless e['key'] in SOUNDS; loop 1 back to *4, cut here: NO GUARD]
       ├─ sound.horn  [if e['key'] in SOUNDS; if e['key'] == 'live'; *3]
       │  └─ echo()  show.py:10
       │     └─ deck \{key=?}  [loop 1 back to *1, cut here: NO GUARD]
       └─ sound.buzz  [unless e['key'] in SOUNDS; *4]
          └─ echo()  show.py:10
             └─ deck \{key=?}  [loop 1 back to *1, cut here: NO GUARD]

    Most runs of each handler:
      unbounded  press()  show.py:4   can fire more than once
      unbounded  echo()   show.py:10  can fire more than once

    Loops:
      loop 1: NO GUARD
        sound.chime → echo() → deck  show.py:11
        sound.horn → echo() → deck  show.py:11
        sound.buzz → echo() → deck  show.py:11
        deck → press() → sound.chime  show.py:6  [if e['key'] in SOUNDS; if e['key'] == 'brb']
        deck → press() → sound.horn  show.py:6  [if e['key'] in SOUNDS; if e['key'] == 'live']
        deck → press() → sound.buzz  show.py:8  [unless e['key'] in SOUNDS]

    Unheard events: none

    """

  expect_report("deck show.py", [("show.py", script)], stdout)
}

test "a lookup that can fail is a guard, and what follows it says so" with scenarios {
  script = """
    from rig import bus, obs
    SOUNDS = \{"brb": "sound.chime", "live": "sound.horn"}
    @bus.on("scene.changed")
    def on_scene(e):
        bus.emit(SOUNDS[e["scene"]])
        bus.emit("screen.show", scene=e["scene"])
    @bus.on("screen.show")
    def keep_in_sync(e):
        bus.emit("scene.changed", scene=obs.current_scene())
    """

  stdout = """
    scene.changed
    └─ on_scene()  show.py:4
       ├─ sound.chime  [if e['scene'] == 'brb'; unheard]
       ├─ sound.horn  [if e['scene'] == 'live'; unheard]
       └─ screen.show \{scene=?}  [if e['scene'] in SOUNDS; *1]
          └─ keep_in_sync()  show.py:8
             └─ scene.changed \{scene=?}
                └─ on_scene()  show.py:4
                   ├─ sound.chime  [if e['scene'] == 'brb'; unheard]
                   ├─ sound.horn  [if e['scene'] == 'live'; unheard]
                   └─ screen.show \{scene=?}  [if e['scene'] in SOUNDS; loop 1 back to *1, cut here: guarded]

    Most runs of each handler:
      unbounded  on_scene()      show.py:4  can fire more than once
      unbounded  keep_in_sync()  show.py:8  can fire more than once

    Loops:
      loop 1: guarded
        screen.show → keep_in_sync() → scene.changed  show.py:9
        scene.changed → on_scene() → screen.show  show.py:6  [if e['scene'] in SOUNDS]

    Unheard events:
      sound.chime: announced at show.py:5, but nothing subscribes
      sound.horn: announced at show.py:5, but nothing subscribes

    """

  expect_report("scene.changed show.py", [("show.py", script)], stdout)
}

test "a check of another key leaves the lookup as a guard, which is shown" with scenarios {
  script = """
    from rig import bus, obs
    SOUNDS = \{"brb": "sound.chime", "live": "sound.horn"}
    @bus.on("scene.changed")
    def on_scene(e):
        if e["scene"].lower() in SOUNDS:
            bus.emit(SOUNDS[e["scene"]])
        bus.emit("screen.show", scene=e["scene"])
    @bus.on("screen.show")
    def keep_in_sync(e):
        bus.emit("scene.changed", scene=obs.current_scene())
    """

  stdout = """
    scene.changed
    └─ on_scene()  show.py:4
       ├─ sound.chime  [if e['scene'].lower() in SOUNDS; if e['scene'] == 'brb'; unheard]
       ├─ sound.horn  [if e['scene'].lower() in SOUNDS; if e['scene'] == 'live'; unheard]
       └─ screen.show \{scene=?}  [if e['scene'] in SOUNDS; *1]
          └─ keep_in_sync()  show.py:9
             └─ scene.changed \{scene=?}
                └─ on_scene()  show.py:4
                   ├─ sound.chime  [if e['scene'].lower() in SOUNDS; if e['scene'] == 'brb'; unheard]
                   ├─ sound.horn  [if e['scene'].lower() in SOUNDS; if e['scene'] == 'live'; unheard]
                   └─ screen.show \{scene=?}  [if e['scene'] in SOUNDS; loop 1 back to *1, cut here: guarded]

    Most runs of each handler:
      unbounded  on_scene()      show.py:4  can fire more than once
      unbounded  keep_in_sync()  show.py:9  can fire more than once

    Loops:
      loop 1: guarded
        screen.show → keep_in_sync() → scene.changed  show.py:10
        scene.changed → on_scene() → screen.show  show.py:7  [if e['scene'] in SOUNDS]

    Unheard events:
      sound.chime: announced at show.py:6, but nothing subscribes
      sound.horn: announced at show.py:6, but nothing subscribes

    """

  expect_report("scene.changed show.py", [("show.py", script)], stdout)
}

test "a check of a larger table leaves the lookup as a guard, which is shown" with scenarios {
  script = """
    from rig import bus, obs
    SOUNDS = \{"brb": "sound.chime", "live": "sound.horn"}
    VOLUMES = \{"brb": 3, "live": 8, "end": 1}
    @bus.on("scene.changed")
    def on_scene(e):
        if e["scene"] in VOLUMES:
            bus.emit(SOUNDS[e["scene"]])
        bus.emit("screen.show", scene=e["scene"])
    @bus.on("screen.show")
    def keep_in_sync(e):
        bus.emit("scene.changed", scene=obs.current_scene())
    """

  stdout = """
    scene.changed
    └─ on_scene()  show.py:5
       ├─ sound.chime  [if e['scene'] in VOLUMES; if e['scene'] == 'brb'; unheard]
       ├─ sound.horn  [if e['scene'] in VOLUMES; if e['scene'] == 'live'; unheard]
       └─ screen.show \{scene=?}  [if e['scene'] in SOUNDS; *1]
          └─ keep_in_sync()  show.py:10
             └─ scene.changed \{scene=?}
                └─ on_scene()  show.py:5
                   ├─ sound.chime  [if e['scene'] in VOLUMES; if e['scene'] == 'brb'; unheard]
                   ├─ sound.horn  [if e['scene'] in VOLUMES; if e['scene'] == 'live'; unheard]
                   └─ screen.show \{scene=?}  [if e['scene'] in SOUNDS; loop 1 back to *1, cut here: guarded]

    Most runs of each handler:
      unbounded  on_scene()      show.py:5   can fire more than once
      unbounded  keep_in_sync()  show.py:10  can fire more than once

    Loops:
      loop 1: guarded
        screen.show → keep_in_sync() → scene.changed  show.py:11
        scene.changed → on_scene() → screen.show  show.py:8  [if e['scene'] in SOUNDS]

    Unheard events:
      sound.chime: announced at show.py:7, but nothing subscribes
      sound.horn: announced at show.py:7, but nothing subscribes

    """

  expect_report("scene.changed show.py", [("show.py", script)], stdout)
}

test "a row on a guarded loop also shows an earlier lookup that can fail" with scenarios {
  script = """
    SOUNDS = \{"brb": "chime", "live": "horn"}
    SCREENS = \{1: "go"}
    @bus.on("go")
    def press(e):
        if obs.is_live(): obs.play(SOUNDS[e["scene"]])
        bus.emit(SCREENS.get(e["screen"], "go"), obs.state())
    """

  with_tool(() => {
    write_file("show.py", script)
    report = run_command("go show.py").stdout
    notes = "[if e['scene'] in SOUNDS; if e['screen'] {each("== 1", "not in SCREENS")}"
    expect report.contains("{notes}; loop 1 back to *1, cut here: guarded]")
    expect report.contains("go → press() → go  show.py:6  {notes}]")
  })
}
