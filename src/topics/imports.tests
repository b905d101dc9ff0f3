// Which script an import names, and which binding of a name is in force.
import server/scenarios
import ../main { expect_report }
import ../reader { events, listeners, read_files, read_lines, warned }
import ../scripts { Scripts }

const either_it = "if a: from win import it\nelse: from mac import it"

const unknown_mic = "2: can't tell which event is announced here"

// Reads deck.py, whose handler has this body, beside a win.py and a mac.py.
fn on_either(imports: Str, body: Str, win: Str, mac: Str) -> Scripts {
  deck = "def press(e): {body}\non('go', press)\n{imports}"
  read_files([("deck.py", deck), ("win.py", win), ("mac.py", mac)])
}

// Returns the events of a deck.py that announces the MIC of one of these scripts, or its warnings.
fn mic_from(imports: Str, names: [Str], deck: Str = "deck.py") -> List<Text> {
  var scripts: List<(Text, Text)> = [(deck, "{imports}\nemit(MIC)")]
  for name in names { scripts.push((name, "MIC = '{name}'")) }
  found = read_files(scripts.map(each => (each.0[..], each.1[..])))
  events(found) + warned(found)
}

test "names are followed through constants and imports" {
  found = read_files([
    ("show/events.py", "MIC = 'mic'\nclass Scene:\n  SET = 'scene' + '.set'\ndef log(e): pass"),
    ("other/events.py", "MIC = 'wrong'"),
    ("show/a.py", "import events as ev\nfrom bus import emit as say\nsay(f'\{ev.MIC}.muted')"),
    ("show/b.py", "from .events import *\nbus.emit(Scene.SET)\nbus.on(MIC, log)"),
  ])
  expect events(found) == ["mic.muted", "scene.set"] and listeners(found) == ["mic log"]
  expect warned(found) == []
}

test "a later import replaces an earlier value" {
  earlier = each("SCENE = 'brb'", "from defaults import SCENE", "from defaults import *")
  later = each("from local import *", "from local import SCENE")
  expect events(read_files([
    ("deck.py", "{earlier}\n{later}\ndef press(): emit(SCENE)"),
    ("defaults.py", "SCENE = 'brb'"),
    ("local.py", "SCENE = 'live'"),
  ])) == ["live"]
}

test "what either of two scripts gives is known if they agree" {
  (body, code) = each(("emit(it)", "it = 'mic'"), ("emit(it())", "def it(): return 'mic'"))
  expect events(on_either(either_it, body, code, code)) == ["mic"]
  expect warned(on_either(either_it, body, code, code.replace("mic", "cam")))
    == ["1: can't tell which event is announced here"]
}

test "a call from either of two scripts is only reported if it could use the bus" {
  quiet = "def it(): obs.press()"
  expect warned(on_either(either_it, "it()", quiet, quiet)) == []
  expect warned(on_either(either_it, "it()", quiet, "def it(): emit('mic')"))
    == ["1: can't tell which function is called here"]
}

test "a call is reported if its script or its base class is chosen as the scripts run" {
  imports = each(
    "import win, mac\nit = win if a else mac",
    "import win, mac\nit = \{'win': win, 'mac': mac}[platform]",
    "import win as it\ndef choose():\n  global it\n  import mac as it",
    "try: from win import Base\nexcept: from mac import Base\nclass Deck(Base): pass\nit = Deck()",
  )
  win = "def cut(): pass\nclass Base:\n  def cut(self): pass"
  expect warned(on_either(imports, "it.cut()", win, win.replace("pass", "emit('mic')")))
    == ["1: can't tell which function is called here"]
}

test "a bus or a decorator from either of two libraries is read as usual" {
  found = read_lines([
    "try: from rig import bus, timed",
    "except ImportError: from old import hub as bus, logged as timed",
    "@bus.on('go')",
    "@timed",
    "def press(): bus.emit('mic')",
  ])
  expect listeners(found) == ["go press"] and events(found) == ["mic"] and warned(found) == []
}

test "a package is taken before a script of its name" {
  expect events(read_files([
    ("deck.py", "from helpers import MIC\nemit(MIC)"),
    ("helpers.py", "MIC = 'old'"),
    ("helpers/__init__.py", "MIC = 'mic'"),
  ])) == ["mic"]
}

test "a package is found by its name from inside its folder" {
  deck = each("from show import MIC\nemit(MIC)", "import show\nemit(show.MIC)")
  expect events(read_files([("deck.py", deck), ("__init__.py", "MIC = 'mic'")])) == ["mic"]
}

test "a script's own folder is searched first, then those above it, and then any other" {
  names: List<Str> = ["show/cam/names.py", "show/names.py", "names.py", "lib/names.py"]
  first = each(0..4)
  expect mic_from("from names import MIC", names[first..], "show/cam/deck.py") == [names[first]]
}

test "a script in another folder isn't taken for a library, unless it has all that's asked" {
  expect mic_from("from rig import bus, MIC", ["tools/rig.py"]) == [unknown_mic]
  expect mic_from("from signal import MIC", ["tools/signal.py"]) == [unknown_mic]
  expect mic_from("from rig import MIC", ["tools/rig.py"]) == ["tools/rig.py"]
}

test "of two scripts in other folders, neither is guessed unless sys.path names its folder" {
  names: List<Str> = ["lib/names.py", "old/names.py"]
  expect mic_from("from names import MIC", names) == [unknown_mic]
  expect mic_from("sys.path.append('../lib'); from names import MIC", names) == ["lib/names.py"]
}

test "a folder that's put first on sys.path may hide a script's own" {
  names: List<Str> = ["lib/names.py", "names.py"]
  expect mic_from("sys.path.insert(0, 'lib'); from names import MIC", names) == [unknown_mic]
  expect mic_from("sys.path.append('lib'); from names import MIC", names) == ["names.py"]
}

test "a relative import is found however the command line spells its folder" {
  (deck, name) =
    each(("deck.py", "../names.py"), ("./cam/deck.py", "names.py"), ("/a/b/deck.py", "a/names.py"))
  expect mic_from("from ..names import MIC", [name], deck) == [name]
}

test "a script that has been imported is one of its package's names" {
  (deck, package) = each(
    ("from video import *\nemit(names.MIC)", "from .names import MIC"),
    ("import video.names\nemit(video.names.MIC)", ""),
  )
  scripts = [("deck.py", deck), ("video/__init__.py", package), ("video/names.py", "MIC = 'mic'")]
  expect events(read_files(scripts)) == ["mic"]
}

test "a script may have replaced a name that its package sets" {
  expect warned(read_files([
    ("deck.py", "import video.actions\non('go', lambda: video.actions.run())"),
    ("video/__init__.py", "actions = None"),
    ("video/actions.py", "def run(): emit('mic')"),
  ])) == ["2: can't tell which function is called here"]
}

test "from inside a package, a script with its name doesn't hide it" {
  expect events(read_files([
    ("deck.py", "from show import names\nemit(names.MIC)"),
    ("names.py", "MIC = 'mic'"),
    ("show.py", "print('We are live')"),
  ])) == ["mic"]
}

test "a name that could come from either of two scripts isn't guessed" with scenarios {
  deck = """
    from rig import bus, obs
    import sys
    if sys.platform == "win32":
        from win import switch, SCENE
    else:
        from mac import switch, SCENE
    @bus.on("deck.press")
    def press(e):
        switch()
        bus.emit("scene", name=SCENE)
    @bus.on("scene")
    def on_air(e):
        if e["name"] == "live":
            obs.go()
    """

  win = """
    from rig import bus, obs
    SCENE = "brb"
    def switch():
        obs.cut()
    """

  mac = """
    from rig import bus, obs
    SCENE = "live"
    def switch():
        bus.emit("deck.press", key=2)
    """

  stdout = """
    deck.press \{key=2, …}
    └─ press()  deck.py:8
       └─ scene \{name=?}
          └─ on_air()  deck.py:12

    Most runs of each handler:
      1  press()   deck.py:8
      1  on_air()  deck.py:12

    Loops: none

    Unheard events: none

    The report may be incomplete:
      deck.py:9: can't tell which function is called here

    """

  files = [("deck.py", deck), ("win.py", win), ("mac.py", mac)]
  expect_report("--with key=2 deck.press .", files, stdout)
}

test "an import takes the script in the folder that it names" with scenarios {
  deck = """
    from rig import bus, obs
    from video import actions
    SCENE = "brb"
    from local_settings import *
    @bus.on("deck.press")
    def press(e):
        actions.run()
        bus.emit("scene", name=SCENE)
    @bus.on("scene")
    def on_air(e):
        if e["name"] == "live":
            bus.emit("mic.mute")
    @bus.on("mic.mute")
    def mute(e):
        obs.mute()
    """

  local_settings = """
    SCENE = "live"
    """

  audio_actions = """
    from rig import bus, obs
    def run():
        obs.fade()
    """

  video_actions = """
    from rig import bus, obs
    def run():
        bus.emit("mic.mute")
    """

  stdout = """
    deck.press \{key=2, …}
    └─ press()  deck.py:6
       ├─ mic.mute  [*1]
       │  └─ mute()  deck.py:14
       └─ scene \{name="live"}
          └─ on_air()  deck.py:10
             └─ mic.mute  [same as *1]

    Most runs of each handler:
      2  mute()    deck.py:14  can fire more than once
      1  press()   deck.py:6
      1  on_air()  deck.py:10

    Loops: none

    Unheard events: none

    """

  files = [
    ("deck.py", deck),
    ("local_settings.py", local_settings),
    ("audio/actions.py", audio_actions),
    ("video/actions.py", video_actions),
  ]
  expect_report("--with key=2 deck.press .", files, stdout)
}

test "a relative import starts as many folders up as it has dots" with scenarios {
  cam_main = """
    from rig import bus, obs
    from ..helpers import cut
    @bus.on("deck.press")
    def press(e):
        cut()
    @bus.on("mic.mute")
    def mute(e):
        obs.mute()
    """

  helpers = """
    from rig import bus, obs
    def cut():
        bus.emit("mic.mute")
    """

  cam_helpers = """
    from rig import bus, obs
    def cut():
        obs.cut()
    """

  stdout = """
    deck.press \{key=2, …}
    └─ press()  show/cam/main.py:4
       └─ mic.mute
          └─ mute()  show/cam/main.py:7

    Most runs of each handler:
      1  press()  show/cam/main.py:4
      1  mute()   show/cam/main.py:7

    Loops: none

    Unheard events: none

    """

  files = [
    ("show/cam/main.py", cam_main),
    ("show/helpers.py", helpers),
    ("show/cam/helpers.py", cam_helpers),
  ]
  expect_report("--with key=2 deck.press .", files, stdout)
}

test "a script that's named like one of the bus's calls doesn't hide them" with scenarios {
  deck = """
    from rig import bus, obs
    @bus.on("deck.press")
    def press(e):
        bus.announce("scene")
    def show(e):
        bus.announce("deck.press", key=2)
    bus.subscribe("scene", show)
    """

  announce = """
    print("We are live")
    """

  tools_subscribe = """
    print("Please subscribe")
    """

  stdout = """
    deck.press
    └─ press()  deck.py:3
       └─ scene  [*1]
          └─ show()  deck.py:5
             └─ deck.press \{key=2}
                └─ press()  deck.py:3
                   └─ scene  [loop 1 back to *1, cut here: NO GUARD]

    Most runs of each handler:
      unbounded  press()  deck.py:3  can fire more than once
      unbounded  show()   deck.py:5  can fire more than once

    Loops:
      loop 1: NO GUARD
        scene → show() → deck.press  deck.py:6
        deck.press → press() → scene  deck.py:4

    Unheard events: none

    """

  files = [("deck.py", deck), ("announce.py", announce), ("tools/subscribe.py", tools_subscribe)]
  expect_report("deck.press .", files, stdout)
}

test "a star import of a module that isn't given replaces nothing" with scenarios {
  script = """
    from rig import bus, obs
    SCENE = "brb"
    from tkinter import *
    @bus.on("deck.press")
    def press(e):
        bus.emit("scene", name=SCENE)
    @bus.on("scene")
    def unmute(e):
        if e["name"] == "live":
            obs.unmute()
    """

  stdout = """
    deck.press
    └─ press()  deck.py:5
       └─ scene \{name="brb"}  [unheard]

    Most runs of each handler:
      1  press()  deck.py:5

    Loops: none

    Unheard events:
      scene \{name="brb"}: every handler's condition rules it out

    """

  expect_report("deck.press deck.py", [("deck.py", script)], stdout)
}
