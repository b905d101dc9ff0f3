// These tests run the real main, and the real Python, on a simulated machine.
import server/scenarios { CommandResult, run_command, start_command, write_file }

const show = """
  @bus.on("button")
  def press(event):
      bus.emit("mic")
      bus.emit("mic")
      bus.emit("lihgts")

  @bus.on("mic")
  def mute(event): bus.emit(pick())

  @bus.on("ping")
  def echo(event): bus.emit("ping")
  """

fn with_files(files: [(Str, Str)], scene: fn()) {
  scenarios.run(main, autostart: false, files: files.map(x => (x.0, x.1.bytes)), scene)
}

pub fn with_tool(scene: fn()) {
  with_files([("show/a.py", show), ("show/.venv/bad.py", "("), ("show/notes/todo.txt", "(")], scene)
}

pub fn expect_report(arguments: Str, files: [(Str, Str)], stdout: Str) {
  with_files(files, () => { expect run_command(arguments) == CommandResult { stdout } })
}

pub fn refusal(message: Str) -> CommandResult {
  CommandResult { exit_code: 2, stderr: "cascade: {message}\n" }
}

test "the report has the tree, the counts, the unheard events and the warnings" with scenarios {
  with_tool(() => {
    stdout = """
      button
      └─ press()  show/a.py:2
         ├─ mic  [*1]
         │  └─ mute()  show/a.py:8
         ├─ mic  [same as *1]
         └─ lihgts  [unheard]

      Most runs of each handler:
        2  mute()   show/a.py:8  can fire more than once
        1  press()  show/a.py:2

      Loops: none

      Unheard events:
        lihgts: announced at show/a.py:5, but nothing subscribes

      The report may be incomplete:
        show/a.py:8: can't tell which event is announced here

      """

    expect run_command("button show") == CommandResult { stdout }
  })
}

test "a loop is listed with its route" with scenarios {
  with_tool(() => {
    report = run_command("ping show").stdout
    expect report.starts_with(
      "ping  [*1]\n└─ echo()  show/a.py:11\n   └─ ping  [loop 1 back to *1,"
    )
    expect report.contains("  loop 1: NO GUARD\n    ping → echo() → ping  show/a.py:11\n")
    expect report.contains("unbounded  echo()")
    expect report.contains("but nothing subscribes  [outside this cascade]")
  })
}

test "a script that's named twice is read once" with scenarios {
  with_tool(() => {
    expect run_command("button show/ ./show/a.py") == run_command("button show")
  })
}

test "the starting event's contents can be given" with scenarios {
  with_tool(() => {
    write_file("b.py", "@on('a')\ndef loud(e):\n  if e['volume'] > 5: duck()")
    expect run_command("a b.py {each("", "-w volume=6")}").stdout.contains("1  loud()")
    report = run_command("a b.py --with volume=5").stdout
    expect not report.contains("loud") and report.contains("every handler's condition rules it out")
  })
}

test "a bus's own names can be given" with scenarios {
  with_tool(() => {
    write_file("b.py", "@trigger('a')\ndef relay(): send('b')")
    expect run_command("a b.py --subscribe trigger --announce send").stdout
      .contains("└─ b  [unheard]")
  })
}

test "bad input is refused with its reason" with scenarios {
  with_tool(() => {
    expect run_command("button x") == refusal(`"x": no such file or folder`)
    expect run_command("button show/notes") == refusal("found no Python scripts")
    expect run_command("button show/.venv") == refusal("show/.venv/bad.py:1: '(' was never closed")
    expect run_command("buton show") == refusal(
      `the scripts never mention "buton". Their events are: button, lihgts, mic, ping. But some `
        + "places can't be read, such as show/a.py:8: can't tell which event is announced here"
    )
    write_file("b.py", "emit('a')")
    expect run_command("b b.py") == refusal(`the scripts never mention "b". Their events are: a`)
    expect run_command("mic show --with on") == refusal(`--with needs FIELD=VALUE, but got "on"`)
    expect run_command("mic show -w a=1 -w a=2") == refusal(`--with gives "a" twice`)
    expect run_command("mic show --announce x --subscribe x")
      == refusal(`"x" can't both announce and subscribe`)
    expect run_command("mic").exit_code == 2
  })
}

test "an event isn't said to be missing without the places that can't be read" with scenarios {
  with_tool(() => {
    write_file("b.py", "on('a', actions[0])\non('scene.*', lambda: 1)")
    expect run_command("a b.py") == refusal(
      `the scripts never mention "a". Their events are: scene.*. But some places can't be read, `
        + "such as b.py:1: can't tell which handler is subscribed here"
    )
  })
}

test "a reader that goes away ends the tool with 141" with scenarios {
  with_tool(() => {
    process = start_command("button show")
    process.close_output()
    expect process.wait_for_exit(1m) == 141
  })
}

test "an attribute isn't known if __init__ is called again" with scenarios {
  script = """
    from lib import bus
    class Mic:
        def __init__(self, name):
            self.name = name
        def reset(self):
            self.__init__("boom")
    mic = Mic("desk")
    @bus.on("reset")
    def reset(e):
        mic.reset()
    @bus.on("button")
    def press(e):
        bus.emit("mute", mic=mic.name)
    @bus.on("mute")
    def mute_boom(e):
        if e["mic"] == "boom":
            print("muted")
    """

  stdout = """
    button
    └─ press()  mic.py:12
       └─ mute \{mic=?}
          └─ mute_boom()  mic.py:15

    Most runs of each handler:
      1  press()      mic.py:12
      1  mute_boom()  mic.py:15

    Loops: none

    Unheard events: none

    """

  expect_report("button mic.py", [("mic.py", script)], stdout)
}

test "an attribute isn't known if __init__ sets it in a loop" with scenarios {
  script = """
    from lib import bus
    class Show:
        def __init__(self, scenes):
            for scene in scenes:
                self.scene = scene
                if scene == "brb":
                    break
    show = Show(["brb", "live"])
    @bus.on("button")
    def press(e):
        bus.emit("scene", name=show.scene)
    @bus.on("scene")
    def on_break(e):
        if e["name"] == "brb":
            print("back soon")
    """

  stdout = """
    button
    └─ press()  show.py:10
       └─ scene \{name=?}
          └─ on_break()  show.py:13

    Most runs of each handler:
      1  press()     show.py:10
      1  on_break()  show.py:13

    Loops: none

    Unheard events: none

    """

  expect_report("button show.py", [("show.py", script)], stdout)
}

test "a call of a base class's __init__ is no second call" with scenarios {
  script = """
    from lib import bus
    class Device:
        def __init__(self, side):
            self.side = side
    class Screen(Device):
        def __init__(self, side):
            super().__init__(side)
            bus.on("button", self.show)
        def show(self, e):
            bus.emit("draw", side=self.side)
    class Lamp(Device):
        def __init__(self, side):
            Device.__init__(self, side)
            bus.on("button", self.glow)
        def glow(self, e):
            bus.emit("draw", side=self.side)
    Screen("left")
    Lamp("right")
    @bus.on("draw")
    def draw_right(e):
        if e["side"] == "right":
            print("drawn")
    """

  stdout = """
    button
    ├─ Screen.show()  screens.py:9
    │  └─ draw \{side="left"}  [unheard]
    └─ Lamp.glow()  screens.py:15
       └─ draw \{side="right"}
          └─ draw_right()  screens.py:20

    Most runs of each handler:
      1  Screen.show()  screens.py:9
      1  Lamp.glow()    screens.py:15
      1  draw_right()   screens.py:20

    Loops: none

    Unheard events:
      draw \{side="left"}: every handler's condition rules it out

    """

  expect_report("button screens.py", [("screens.py", script)], stdout)
}

test "a method that may call itself on another object is reported" with scenarios {
  script = """
    from lib import bus
    class Panel:
        def __init__(self):
            self.children = []
        def refresh(self):
            bus.emit("draw")
            for child in self.children:
                child.refresh()
    root = Panel()
    root.children.append(Panel())
    root.children.append(Panel())
    @bus.on("button")
    def press(e):
        root.refresh()
    @bus.on("draw")
    def draw(e):
        print("drawn")
    """

  stdout = """
    button
    └─ press()  panels.py:13
       └─ draw
          └─ draw()  panels.py:16

    Most runs of each handler:
      1  press()  panels.py:13
      1  draw()   panels.py:16

    Loops: none

    Unheard events: none

    The report may be incomplete:
      panels.py:8: can't tell whose refresh() is called here

    """

  expect_report("button panels.py", [("panels.py", script)], stdout)
}

test "the only wrapper of a library's method isn't reported" with scenarios {
  script = """
    from lib import bus, connect
    class Audio:
        def __init__(self, obs):
            self.obs = obs
        def mute(self):
            self.obs.mute()
            bus.emit("muted")
    audio = Audio(connect())
    @bus.on("button")
    def press(e):
        audio.mute()
    @bus.on("muted")
    def light(e):
        print("red")
    """

  stdout = """
    button
    └─ press()  audio.py:10
       └─ muted
          └─ light()  audio.py:13

    Most runs of each handler:
      1  press()  audio.py:10
      1  light()  audio.py:13

    Loops: none

    Unheard events: none

    """

  expect_report("button audio.py", [("audio.py", script)], stdout)
}

test "plugins that a loop makes may be of any subclass, and are reported" with scenarios {
  deck = """
    from rig import bus, obs
    class Plugin:
        def __init__(self):
            bus.on("deck.press", self.handle)
        def wants(self, e):
            return False
        def handle(self, e):
            if self.wants(e):
                bus.emit("mic.mute")
    class Left(Plugin):
        def wants(self, e):
            return obs.live()
    class Right(Plugin):
        def wants(self, e):
            return obs.recording()
    for cls in Plugin.__subclasses__():
        cls()
    @bus.on("mic.mute")
    def mute(e):
        obs.mute()
    """

  stdout = """
    deck.press \{key=2, …}
    └─ Plugin.handle()  deck.py:7
       └─ mic.mute  [if self.wants(e)]
          └─ mute()  deck.py:19

    Most runs of each handler:
      1  Plugin.handle()  deck.py:7
      1  mute()           deck.py:19

    Loops: none

    Unheard events: none

    The report may be incomplete:
      deck.py:4: a loop subscribes this on each round, but it's counted once

    """

  files = [("deck.py", deck)]
  expect_report("--with key=2 deck.press .", files, stdout)
}

test "a function that's chosen for a timer or a thread is reported" with scenarios {
  deck = """
    from rig import bus, obs
    from threading import Thread, Timer
    def hush():
        bus.emit("mic.mute")
    def stay():
        pass
    ACTIONS = \{}
    ACTIONS[2] = hush
    @bus.on("deck.press")
    def press(e):
        Timer(3, hush if e["key"] == 2 else stay).start()
        Thread(target=ACTIONS[e["key"]]).start()
        Timer(5, hush).start()
        Timer(e["wait"], obs.show, args=(e["title"],)).start()
    @bus.on("mic.mute")
    def mute(e):
        obs.mute()
    """

  stdout = """
    deck.press \{key=2, …}
    └─ press()  deck.py:10
       └─ mic.mute
          └─ mute()  deck.py:16

    Most runs of each handler:
      1  press()  deck.py:10
      1  mute()   deck.py:16

    Loops: none

    Unheard events: none

    The report may be incomplete:
      deck.py:11: can't tell which function is called here
      deck.py:12: can't tell which function is called here

    """

  files = [("deck.py", deck)]
  expect_report("--with key=2 deck.press .", files, stdout)
}
