// Methods, attributes and the objects that have them, including plugins.
import server/scenarios
import ../main { expect_report }
import ../reader { listeners, mutes, read_lines, verdict, warned }

// A plugin of a class that can't be told, whose `wants` may be either of these.
fn plugin(base: Str, replaced: Str) -> Text {
  """
    class Plugin:
      def handle(self, e):
        if self.wants(e): emit('mic')
      def wants(self, e): {base}
    class Left(Plugin):
      def wants(self, e): {replaced}
    """
}

test "methods are found by their class, or else by their name" {
  classes = """
    class Desk:
      def hush(self): emit('mic')
    class Booth(Desk):
      def hush(self): super().hush(); self.more()
      def more(self): emit('mic')
    desk = Desk()
    """

  expect mutes("desk.hush()", classes) == "1"
  expect mutes(each("Booth().hush()", "anything.hush()"), classes) == "2"
  expect mutes("import obs\nobs.hush()", classes) == "0"
}

test "a property's setter is followed" {
  desk = "class Desk:\n  @muted.setter\n  def muted(self, on): emit('mic')\nclass Other: pass"
  expect mutes("desk.muted = True\nOther().muted = True", desk) == "1"
}

test "a property's getter and a callable object are followed" {
  expect mutes("x = desk.level", "class Desk:\n  @property\n  def level(self): emit('mic')") == "1"
  expect mutes("Hush()()", "class Hush:\n  def __call__(self): emit('mic')") == "1"
}

test "a method is looked for in Python's order, and in the subclasses of an unknown object" {
  classes = """
    class Root:
      def hush(self): self.more()
      def more(self): pass
    class Left(Root):
      def more(self): super().more()
    class Right(Root):
      def more(self): emit('mic')
    class Both(Left, Right): pass
    """

  expect mutes("Both().hush()", classes) == "1" and mutes("Left().hush()", classes) == "0"
  expect mutes("anything.hush()", classes) == "1"
}

test "a subscribed method that a subclass may replace is reported" {
  classes = """
    class Base:
      def __init__(self): on('a', self.draw)
      def draw(self): pass
    class Screen(Base):
      def draw(self): pass
    """

  expect warned(read_lines([classes])) == ["2: can't tell which handler is subscribed here"]
  made = read_lines([classes, "Screen()"])
  expect listeners(made) == ["a Screen.draw"] and warned(made) == []
}

test "a method that Python calls by itself is reported if it announces" {
  state = "class State:\n  def {each("__setattr__", "__setitem__")}(self, k, v): emit('changed')"
  expect warned(read_lines([state])) == ["2: can't tell when Python calls this method"]
}

test "making an object of a known class isn't a doubtful call of __init__" {
  classes = "class Part: pass\nclass Screen:\n  def __init__(self): Part(); parts[0](); emit('a')"
  expect warned(read_lines([classes, "Screen(), Screen()"])) == []
}

test "plugins that a loop makes from a list that they're registered in are reported" {
  expect warned(read_lines([
    "class Plugin:",
    "  def __init__(self): on('go', lambda: emit('mic'))",
    "def register(cls): PLUGINS.append(cls); return cls",
    "@register",
    "class Left(Plugin): pass",
    "@register",
    "class Right(Plugin): pass",
    "for cls in PLUGINS: cls()",
  ])) == ["2: a loop subscribes this on each round, but it's counted once"]
}

test "the result of a method that a subclass replaces is only known if they agree" {
  expect mutes("anything.handle(e)", plugin("return False", "return False")) == "0"
  expect mutes("anything.handle(e)", plugin("return False", "return True")) == "1"
  expect mutes("Plugin().handle(e)", plugin("return False", "return True")) == "0"
}

test "a filter that a subclass replaces may be either" {
  classes = """
    class Plugin:
      def __init__(self): on('scene', lambda: emit('mic'), when=self.wants)
      def wants(self, e): return False
    class Left(Plugin):
      def wants(self, e): return e['name'] == NAME
    """

  expect mutes("pass", "NAME = 'brb'\n{classes}") == "1"
}

test "a subclass's method that does nothing is no guard on its base's loop" {
  expect verdict("anything.handle(e)", "{plugin("emit('go')", "pass")}\n@on('go')") == :endless
}

test "an attribute isn't known if __init__ is called again" with scenarios {
  script = """
    from lib import bus
    class Mic:
        def __init__(self, name):
            self.name = name
        def reset(self):
            self.__init__("boom")
    mic = Mic("desk")
    @bus.on("reset")
    def reset(e):
        mic.reset()
    @bus.on("button")
    def press(e):
        bus.emit("mute", mic=mic.name)
    @bus.on("mute")
    def mute_boom(e):
        if e["mic"] == "boom":
            print("muted")
    """

  stdout = """
    button
    └─ press()  mic.py:12
       └─ mute \{mic=?}
          └─ mute_boom()  mic.py:15

    Most runs of each handler:
      1  press()      mic.py:12
      1  mute_boom()  mic.py:15

    Loops: none

    Unheard events: none

    """

  expect_report("button mic.py", [("mic.py", script)], stdout)
}

test "an attribute isn't known if __init__ sets it in a loop" with scenarios {
  script = """
    from lib import bus
    class Show:
        def __init__(self, scenes):
            for scene in scenes:
                self.scene = scene
                if scene == "brb":
                    break
    show = Show(["brb", "live"])
    @bus.on("button")
    def press(e):
        bus.emit("scene", name=show.scene)
    @bus.on("scene")
    def on_break(e):
        if e["name"] == "brb":
            print("back soon")
    """

  stdout = """
    button
    └─ press()  show.py:10
       └─ scene \{name=?}
          └─ on_break()  show.py:13

    Most runs of each handler:
      1  press()     show.py:10
      1  on_break()  show.py:13

    Loops: none

    Unheard events: none

    """

  expect_report("button show.py", [("show.py", script)], stdout)
}

test "a call of a base class's __init__ is no second call" with scenarios {
  script = """
    from lib import bus
    class Device:
        def __init__(self, side):
            self.side = side
    class Screen(Device):
        def __init__(self, side):
            super().__init__(side)
            bus.on("button", self.show)
        def show(self, e):
            bus.emit("draw", side=self.side)
    class Lamp(Device):
        def __init__(self, side):
            Device.__init__(self, side)
            bus.on("button", self.glow)
        def glow(self, e):
            bus.emit("draw", side=self.side)
    Screen("left")
    Lamp("right")
    @bus.on("draw")
    def draw_right(e):
        if e["side"] == "right":
            print("drawn")
    """

  stdout = """
    button
    ├─ Screen.show()  screens.py:9
    │  └─ draw \{side="left"}  [unheard]
    └─ Lamp.glow()  screens.py:15
       └─ draw \{side="right"}
          └─ draw_right()  screens.py:20

    Most runs of each handler:
      1  Screen.show()  screens.py:9
      1  Lamp.glow()    screens.py:15
      1  draw_right()   screens.py:20

    Loops: none

    Unheard events:
      draw \{side="left"}: every handler's condition rules it out

    """

  expect_report("button screens.py", [("screens.py", script)], stdout)
}

test "a method that may call itself on another object is reported" with scenarios {
  script = """
    from lib import bus
    class Panel:
        def __init__(self):
            self.children = []
        def refresh(self):
            bus.emit("draw")
            for child in self.children:
                child.refresh()
    root = Panel()
    root.children.append(Panel())
    root.children.append(Panel())
    @bus.on("button")
    def press(e):
        root.refresh()
    @bus.on("draw")
    def draw(e):
        print("drawn")
    """

  stdout = """
    button
    └─ press()  panels.py:13
       └─ draw
          └─ draw()  panels.py:16

    Most runs of each handler:
      1  press()  panels.py:13
      1  draw()   panels.py:16

    Loops: none

    Unheard events: none

    The report may be incomplete:
      panels.py:8: can't tell whose refresh() is called here

    """

  expect_report("button panels.py", [("panels.py", script)], stdout)
}

test "the only wrapper of a library's method isn't reported" with scenarios {
  script = """
    from lib import bus, connect
    class Audio:
        def __init__(self, obs):
            self.obs = obs
        def mute(self):
            self.obs.mute()
            bus.emit("muted")
    audio = Audio(connect())
    @bus.on("button")
    def press(e):
        audio.mute()
    @bus.on("muted")
    def light(e):
        print("red")
    """

  stdout = """
    button
    └─ press()  audio.py:10
       └─ muted
          └─ light()  audio.py:13

    Most runs of each handler:
      1  press()  audio.py:10
      1  light()  audio.py:13

    Loops: none

    Unheard events: none

    """

  expect_report("button audio.py", [("audio.py", script)], stdout)
}

test "plugins that a loop makes may be of any subclass, and are reported" with scenarios {
  deck = """
    from rig import bus, obs
    class Plugin:
        def __init__(self):
            bus.on("deck.press", self.handle)
        def wants(self, e):
            return False
        def handle(self, e):
            if self.wants(e):
                bus.emit("mic.mute")
    class Left(Plugin):
        def wants(self, e):
            return obs.live()
    class Right(Plugin):
        def wants(self, e):
            return obs.recording()
    for cls in Plugin.__subclasses__():
        cls()
    @bus.on("mic.mute")
    def mute(e):
        obs.mute()
    """

  stdout = """
    deck.press \{key=2, …}
    └─ Plugin.handle()  deck.py:7
       └─ mic.mute  [if self.wants(e)]
          └─ mute()  deck.py:19

    Most runs of each handler:
      1  Plugin.handle()  deck.py:7
      1  mute()           deck.py:19

    Loops: none

    Unheard events: none

    The report may be incomplete:
      deck.py:4: a loop subscribes this on each round, but it's counted once

    """

  files = [("deck.py", deck)]
  expect_report("--with key=2 deck.press .", files, stdout)
}

test "a class's decorator that makes an object subscribes once for each class" with scenarios {
  script = """
    from rig import bus, obs
    def start(cls):
        cls()
        return cls
    class Screen:
        def __init__(self):
            bus.on("scene", self.draw)
        def draw(self, e):
            bus.emit("overlay")
    @start
    class Left(Screen): pass
    @start
    class Right(Screen): pass
    @bus.on("overlay")
    def overlay(e):
        obs.refresh()
    """

  stdout = """
    scene
    ├─ Screen.draw()  screens.py:8
    │  └─ overlay  [*1]
    │     └─ overlay()  screens.py:15
    └─ Screen.draw()  screens.py:8
       └─ overlay  [same as *1]

    Most runs of each handler:
      2  Screen.draw()  screens.py:8   can fire more than once
      2  overlay()      screens.py:15  can fire more than once

    Loops: none

    Unheard events: none

    """

  expect_report("scene screens.py", [("screens.py", script)], stdout)
}
