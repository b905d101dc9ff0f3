# Event Cascade Mapper

This command reads Python scripts, without running them, and shows everything that one event can set off: the tree of handlers and events, the most times each handler could run, the feedback loops, and the events that nobody hears.

Build it with `stet build`, which needs Python 3.11 or later and writes tmp/main. Keep the folder main.foreign beside that.

    tmp/main [--with FIELD=VALUE]... [--announce NAME]... [--subscribe NAME]... EVENT SCRIPT...

Each SCRIPT is a file or a folder. `--with` says what's known of the starting event, as in `tmp/main scene.changed example --with scene=live`. The exit code is 0 for any report, 2 for bad input and 3 if output was lost.

```
$ tmp/main button.brb example
button.brb
└─ take_a_break()  example/scenes.py:5
   ├─ scene.changed {scene="brb"}  [*2]
   │  ├─ mute_for_break()  example/scenes.py:11
   │  │  └─ mic.mute  [same as *1]
   │  └─ update_screens()  example/screens.py:5
   │     ├─ screen.show {scene="brb", screen="left"}
   │     │  └─ keep_in_sync()  example/screens.py:11
   │     │     └─ scene.changed {scene="brb"}  [loop 1 back to *2, cut here: NO GUARD]
   │     └─ screen.show {scene="brb", screen="right"}  [unheard]
   └─ mic.mute  [*1]
      └─ mute()  example/scenes.py:24
         └─ light.red  [unheard]

Most runs of each handler:
  unbounded  mute_for_break()  example/scenes.py:11   can fire more than once
  unbounded  update_screens()  example/screens.py:5   can fire more than once
  unbounded  mute()            example/scenes.py:24   can fire more than once
  unbounded  keep_in_sync()    example/screens.py:11  can fire more than once
          1  take_a_break()    example/scenes.py:5

Loops:
  loop 1: NO GUARD
    scene.changed → update_screens() → screen.show  example/screens.py:7
    screen.show → keep_in_sync() → scene.changed  example/screens.py:13

Unheard events:
  screen.show {scene="brb", screen="right"}: every handler's condition rules it out
  light.red: announced at example/scenes.py:26, but nothing subscribes
  chat.say: announced at example/scenes.py:20, but nothing subscribes  [outside this cascade]
```

## Reading the report
- An event is expanded once for each set of known contents. `*1` marks that place, and `same as *1` is another route to it. Counts include every route.
- `?` is a field that isn't known, `…` means there may be others, and `#1` is a value that was passed by position.
- A loop with `NO GUARD` never stops. With `NO GUARD once it starts`, it has conditions, but if it goes round once they let it go round again. A `guarded` loop has a condition that could stop it, which is shown for you to judge.
- A count is an upper bound. A condition that the known contents don't settle may go either way, each time that it's tested.

## What it reads
| | For example |
|-|-|
| Announcements, by `emit`, `announce`, `publish`, `dispatch`, `fire`, `trigger` or an `--announce` name | `bus.emit("scene", {"name": "brb"})`, `emit(SCENE, name="brb")`, `emit("scene", "brb")`, `emit("scene", {**event, "synced": True})` |
| Subscriptions, by `on`, `once`, `subscribe`, `listen`, `add_listener` or a `--subscribe` name | `@bus.on("scene")`, `bus.subscribe("scene", self.draw)`, `@on("scene", when=lambda e: e["name"] == "brb")` |
| Fields | `event["name"]`, `event.get("name")`, `event.name`, or the handler's parameters |
| Conditions, in `if`, `while`, `assert` and `match` | `==`, `!=`, `<`, `<=`, `>`, `>=`, `is`, `in`, `startswith`, `endswith`, `and`, `or`, `not` |

It follows constants, imports, helpers and methods across the scripts that you give it, and can't see into other modules. If it can't tell a call's event or handler, the report ends with a list of those places.

A cascade of 2,000 handlers takes about a second. Time grows with the number of different contents, which doubles for each handler that adds its own mark to an event and announces it again: 15 of those take two seconds. A tangled program of 30,000 lines can take over a minute to read.

## What's proved, and what's tested
The Python in src/script_reader turns each handler into a list of steps, and the Stet in src does the rest. These are proved about those steps:
- If a real event that fits the known contents could get a handler to act, the handler is judged able to act, and each announcement that it could reach is judged reachable.
- A test that a known text field equals a text is always settled. A handler that's wholly under a condition that's settled as false is judged unable to act.
- Given a count for each event that a handler announces, the count for one run of it is exactly that of its busiest path.

The rest is only tested: reading Python, comparing values and judging their truth as Python does, passing contents on, building the cascade from those judgments, adding up counts across it, judging loops, printing, and that the report ends. test/real_bus.py runs generated scripts on a real bus, and compares what happens with their reports.

At run time, the program can only read the paths on its command line, and its Python has no access to your files or the network.
