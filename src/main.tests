// These tests run the real main, and the real Python, on a simulated machine.
import server/scenarios { CommandResult, run_command, start_command, write_file }

const show = """
  @bus.on("button")
  def press(event):
      bus.emit("mic")
      bus.emit("mic")
      bus.emit("lihgts")

  @bus.on("mic")
  def mute(event): bus.emit(pick())

  @bus.on("ping")
  def echo(event): bus.emit("ping")
  """

const deck = """
  from rig import bus
  @bus.on("deck.press")
  def press(e):
      bus.emit("mic.mute")
  """

fn with_files(files: [(Str, Str)], scene: fn()) {
  scenarios.run(main, autostart: false, files: files.map(x => (x.0, x.1.bytes)), scene)
}

pub fn with_tool(scene: fn()) {
  with_files([("show/a.py", show), ("show/.venv/bad.py", "("), ("show/notes/todo.txt", "(")], scene)
}

pub fn expect_report(arguments: Str, files: [(Str, Str)], stdout: Str) {
  with_files(files, () => { expect run_command(arguments) == CommandResult { stdout } })
}

pub fn refusal(message: Str) -> CommandResult {
  CommandResult { exit_code: 2, stderr: "cascade: {message}\n" }
}

test "the report has the tree, the counts, the unheard events and the warnings" with scenarios {
  with_tool(() => {
    stdout = """
      button
      └─ press()  show/a.py:2
         ├─ mic  [*1]
         │  └─ mute()  show/a.py:8
         ├─ mic  [same as *1]
         └─ lihgts  [unheard]

      Most runs of each handler:
        2  mute()   show/a.py:8  can fire more than once
        1  press()  show/a.py:2

      Loops: none

      Unheard events:
        lihgts: announced at show/a.py:5, but nothing subscribes

      The report may be incomplete:
        show/a.py:8: can't tell which event is announced here

      """

    expect run_command("button show") == CommandResult { stdout }
  })
}

test "a loop is listed with its route" with scenarios {
  with_tool(() => {
    report = run_command("ping show").stdout
    expect report.starts_with(
      "ping  [*1]\n└─ echo()  show/a.py:11\n   └─ ping  [loop 1 back to *1,"
    )
    expect report.contains("  loop 1: NO GUARD\n    ping → echo() → ping  show/a.py:11\n")
    expect report.contains("unbounded  echo()")
    expect report.contains("but nothing subscribes  [outside this cascade]")
  })
}

test "a script that's named twice is read once" with scenarios {
  with_tool(() => {
    expect run_command("button show/ ./show/a.py") == run_command("button show")
  })
}

test "the starting event's contents can be given" with scenarios {
  with_tool(() => {
    write_file("b.py", "@on('a')\ndef loud(e):\n  if e['volume'] > 5: duck()")
    expect run_command("a b.py {each("", "-w volume=6")}").stdout.contains("1  loud()")
    report = run_command("a b.py --with volume=5").stdout
    expect not report.contains("loud") and report.contains("every handler's condition rules it out")
  })
}

test "a bus's own names can be given" with scenarios {
  with_tool(() => {
    write_file("b.py", "@trigger('a')\ndef relay(): send('b')")
    expect run_command("a b.py --subscribe trigger --announce send").stdout
      .contains("└─ b  [unheard]")
  })
}

test "bad input is refused with its reason" with scenarios {
  with_tool(() => {
    expect run_command("button x") == refusal(`"x": no such file or folder`)
    expect run_command("button show/notes") == refusal("found no Python scripts")
    expect run_command("button show/.venv") == refusal("show/.venv/bad.py:1: '(' was never closed")
    expect run_command("buton show") == refusal(
      `the scripts never mention "buton". Their events are: button, lihgts, mic, ping. But some `
        + "places can't be read, such as show/a.py:8: can't tell which event is announced here"
    )
    write_file("b.py", "emit('a')")
    expect run_command("b b.py") == refusal(`the scripts never mention "b". Their events are: a`)
    expect run_command("mic show --with on") == refusal(`--with needs FIELD=VALUE, but got "on"`)
    expect run_command("mic show -w a=1 -w a=2") == refusal(`--with gives "a" twice`)
    expect run_command("mic show --announce x --subscribe x")
      == refusal(`"x" can't both announce and subscribe`)
    expect run_command("mic").exit_code == 2
  })
}

test "a misspelled event is refused with the events that there are" with scenarios {
  with_files([("deck.py", deck)], () => {
    expect run_command("deck.pres deck.py")
      == refusal(`the scripts never mention "deck.pres". Their events are: deck.press, mic.mute`)
  })
}

test "one script that Python can't parse stops the whole report" with scenarios {
  audio = "from rig import bus\ndef mute(e)\n    pass\n"
  with_files([("deck.py", deck), ("audio.py", audio)], () => {
    expect run_command("deck.press .") == refusal("audio.py:2: expected ':'")
  })
}

test "an event isn't said to be missing without the places that can't be read" with scenarios {
  with_tool(() => {
    write_file("b.py", "on('a', actions[0])\non('scene.*', lambda: 1)")
    expect run_command("a b.py") == refusal(
      `the scripts never mention "a". Their events are: scene.*. But some places can't be read, `
        + "such as b.py:1: can't tell which handler is subscribed here"
    )
  })
}

test "a reader that goes away ends the tool with 141" with scenarios {
  with_tool(() => {
    process = start_command("button show")
    process.close_output()
    expect process.wait_for_exit(1m) == 141
  })
}
