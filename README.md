# Event Cascade Mapper

If your scripts switch scenes and mute microphones by announcing named events, one button can set off a storm. This command reads the Python scripts, without running them, and shows what one event can set off. It prints the tree of handlers and events, the most times that each handler could run, the feedback loops, and the events that nobody hears. It can misread a script, so see [Limits](#limits) before you trust a quiet report.

## Mapping a button
Run `stet build`, which needs Python 3.11 or later. It writes the program tmp/main, and a folder main.foreign that has to stay beside it. Then give the program a button's event and your scripts. Here it maps the "be right back" button of the scripts in example/, and finds a storm:

```
$ tmp/main button.brb example
button.brb
└─ take_a_break()  example/scenes.py:5
   ├─ scene.changed {scene="brb"}  [*2]
   │  ├─ mute_for_break()  example/scenes.py:11
   │  │  └─ mic.mute  [same as *1]
   │  └─ update_screens()  example/screens.py:5
   │     ├─ screen.show {scene="brb", screen="left"}
   │     │  └─ keep_in_sync()  example/screens.py:11
   │     │     └─ scene.changed {scene="brb"}  [loop 1 back to *2, cut here: NO GUARD]
   │     └─ screen.show {scene="brb", screen="right"}  [unheard]
   └─ mic.mute  [*1]
      └─ mute()  example/scenes.py:24
         └─ light.red  [unheard]

Most runs of each handler:
  unbounded  mute_for_break()  example/scenes.py:11   can fire more than once
  unbounded  update_screens()  example/screens.py:5   can fire more than once
  unbounded  mute()            example/scenes.py:24   can fire more than once
  unbounded  keep_in_sync()    example/screens.py:11  can fire more than once
          1  take_a_break()    example/scenes.py:5

Loops:
  loop 1: NO GUARD
    scene.changed → update_screens() → screen.show  example/screens.py:7
    screen.show → keep_in_sync() → scene.changed  example/screens.py:13

Unheard events:
  screen.show {scene="brb", screen="right"}: every handler's condition rules it out
  light.red: announced at example/scenes.py:26, but nothing subscribes
  chat.say: announced at example/scenes.py:20, but nothing subscribes  [outside this cascade]
```

The whole command line is this:

    tmp/main [--with FIELD=VALUE]... [--announce NAME]... [--subscribe NAME]... EVENT SCRIPT...

Each SCRIPT is a file or a folder. `--with` says what's known of the starting event, as in `tmp/main scene.changed example --with scene=live`. If your bus has other names than the usual `emit` and `on`, give them by `--announce` and `--subscribe`. The exit code is 0 for any report, 2 for bad input and 3 if output was lost.

## Reading the report
The tree shows each event's handlers, and under each handler the events that it announces. A handler is left out if its condition contradicts what's known of the event.
- The braces hold an event's contents. `?` is a field that isn't known, `…` means that there may be others, and `#1` is a value that was passed by position.
- A note such as `if e['key'] == 2` or `3 times` says when an announcement is made, or how often.
- An event is expanded once for each set of known contents. `*1` marks that place, and `same as *1` is another route to it.

A count is the most times that a handler could run, by all of its routes together. A condition that the known contents don't settle is taken to go either way, each time that it's tested.

Each loop is cut, and gets one of four labels.
- `NO GUARD` means that the loop has a way round that never stops.
- `NO GUARD once it starts` means that its conditions can be passed on fields that it never changes, so the right contents keep it going.
- `NO GUARD as far as followed` means that it tests a field that was known but was given up on, as with `if e["n"] > 0: emit("tick", n=e["n"] + 1)` from `n=1`. It may stop later than the program looked.
- `guarded` means that it has a condition that might stop it. The condition is shown for you to judge.

An event is unheard if nothing subscribes to it, or if every handler's condition rules it out. Last, "The report may be incomplete" lists the places where the program noticed that it couldn't read something.

## What's proved, and what's only tested
The Python in src/script_reader turns each handler into a list of steps, which are its tests, its announcements and its other work. The Stet in src does the rest. The proofs are about those steps, and not about your scripts. They don't cover printing the report, or show that the program finishes.

These things are proved, if the steps are right:
- No handler or route is missing. For any starting event that fits `--with`, the cascade has every handler that could act and every event that those could announce, under its real name. It stops at a built name with a part that isn't known, and collects that place for the list of what can't be read.
- A contradicted handler is left out. A handler is listed under an event exactly if its name or pattern fits, and it can get to something that it does without passing a test that the known fields contradict. An early `return` counts. Each subscription is listed once, in its order.
- A known field is true. One that's passed on keeps its value, and one that's worked out has the only value that its parts could give.
- A known field stays known, unless one of the event's handlers may change it in place, or it's worked out and is given up on. A `?` rules no handler out. The proofs would allow giving up on every worked-out field, so it's only tested that any of them is known.
- Two announcements only share a place in the tree if they're of the same event, and every handler's tests and announcements come out the same for both.
- No count is too low for the routes in the cascade, however deep. What lies beyond a name that can't be read isn't counted. A handler that only subscribes with `once` may be capped at its number of subscriptions.
- A loop is labeled plain `NO GUARD` exactly if no condition could stop it, taking each condition that the known fields don't settle to be able to go either way. So a loop with another label may still never stop.

The proofs assume that your bus gives a handler's only parameter the field of that name, if the event has one listed, and otherwise all of the contents.

The rest is only tested:
- Reading Python, and warning of what can't be read, are compared with scripts that Python really runs on a bus. The tests generate or combine many ways to write control flow, classes, imports, plugins, timers, tables and fields. Other ways have only examples, or no test. Among those are some of the timers, and folders that Python wouldn't search by itself.
- Comparing values, judging their truth, and what `+`, `-`, f-strings and the text methods give are compared with Python's own answers. The proofs take these as given.
- Finding the loops, cutting them, and that no count is too high are compared with plain models and with real runs.
- Choosing among the other three loop labels is compared with real runs, and with trying every way to stop generated loops.
- Giving up on fields, unheard events, the tree's notes, the command line, printing and that the report ends have examples, those same runs and some very large cascades.

It's checked as the program runs that it only reads the paths on its command line, that its Python has no access to your files or the network, and that a handler's steps only jump forward.

## What it reads
| | For example |
|-|-|
| Announcements, by `emit`, `announce`, `publish`, `dispatch`, `fire`, `trigger` or an `--announce` name | `bus.emit("scene", {"name": "brb"})`, `emit(SCENE, name="brb")`, `emit("scene", "brb")`, `emit("scene", {**event, "synced": True})` |
| Subscriptions, by `on`, `once`, `subscribe`, `listen`, `add_listener` or a `--subscribe` name | `@bus.on("scene")`, `bus.subscribe("scene", self.draw)`, `@on("scene", when=lambda e: e["name"] == "brb")` |
| Fields | `event["name"]`, `event.get("name")`, `event.name`, or the handler's parameters |
| Text methods on a field, with no arguments | `lower()`, `upper()` and `strip()`, alone or chained, as in `text = event["text"].strip().lower()`. The result is known if the field holds known ASCII text. |
| Tables, which are dictionaries that are written out and never changed | `BUTTONS[event["key"]]`, `BUTTONS.get(key, "deck.unbound")`, `key in BUTTONS`, `name, scene = ROWS[key]`, `ACTIONS[key]()` |
| Names that are built from fields | `emit(event["to"])`, `emit(f"scene.{event['name'].lower()}")`, `emit("sound." + name)`, `emit("light.on" if live else "light.off")` |
| Fields that are worked out, as text in the way that a name is, or as whole numbers with `+` and `-` | `emit("scene", name=f"cam{event['key']}")`, `emit("page", {"page": event["page"] + 1})`, `emit("meter", level - step)` |
| Patterns, where `*` is any run of characters | `@bus.on("scene.*")`, `bus.on("*", log)` |
| Conditions, in `if`, `while`, `assert` and `match` | `==`, `!=`, `<`, `<=`, `>`, `>=`, `is`, `in`, `startswith`, `endswith`, `and`, `or`, `not` |

It follows constants, imports, helpers, methods, properties, callbacks and `with` blocks across the scripts that you give it. NOTES.md has the finer rules.

A known key picks its row of a table, and otherwise every row is shown with a note. A lookup that can fail, such as `SOUNDS[e["scene"]]`, is a guard, and what follows it has the note `if e['scene'] in SOUNDS`. It's no guard where `in` or `not in` has already found the same key in that table, or in one whose keys it all has.

A built name is followed if all of its parts are known, and is otherwise listed at the end if the cascade reaches it. A field that's worked out from known parts is known like any other, so a countdown is followed to its end.

An import is looked for in the script's own folder, or above its package, and a later import replaces an earlier value. A script in any other folder is taken if it has what your scripts take from that name. If a name could come from either of two scripts, as under `if` and `else`, a value that differs is `?`, and a call that could use the bus is listed at the end.

The plugins that your own class decorators, `__init_subclass__` and metaclass `__init__` make are counted. If they're made in another way that doesn't name their class, as by `for cls in Plugin.__subclasses__(): cls()`, their subscriptions are listed at the end. An object whose class can't be told may have any subclass's method.

A function that a handler gives to one of these timers or threads is treated like a direct call. It's followed if it can be told, and is otherwise listed at that line. A library's function and the call's other arguments give no warning.

| | The calls, which are recognized by their names |
|-|-|
| threading and multiprocessing | `Timer`, `Thread`, `Process` and your subclasses of them, and `start_new_thread` |
| asyncio | `to_thread`, `run_in_executor`, `call_later`, `call_at`, `call_soon`, `call_soon_threadsafe` |
| Pools | `submit`, `map` and `apply_async`, on something whose name or class ends in `pool` or `executor` |
| sched, Tk, Qt and OBS | `enter`, `enterabs`, `after`, `after_idle`, `singleShot(ms, function)`, `timer_add` |

## Limits
These are the known ways for a report to be wrong or slow. None gives a warning, unless its line says so.

### A handler is missing, or its count is too low
- `--announce bus.send` is accepted, but matches nothing. Use `--announce send`.
- Your own wrapper may be taken for the bus, and then what it adds or changes is lost. That happens to `def announce(event, **fields)` that passes the event on, and to an `emit` or a `trigger` beside an `on` or a `listen`.
- A handler is lost if it subscribes through `partial(bus.on, "go")` or `hook = bus.once if testing else bus.on`. Setup code that's called twice through `partial` counts once.
- Your own decorator is passed over if it's a `@contextmanager`, or can be used both with and without arguments.
- What a library does isn't seen. A repeating timer or a library's `@retry` counts once, and your own `logging.Handler` isn't followed. A library is taken not to make objects of a class that your scripts make themselves. A function that's chosen as the script runs is lost if it's given to a call that isn't among the timers above.
- `start()` isn't followed on a stored timer, a subclass of `Timer`, or a subclass of your own subclass of `Thread`.
- A method that calls its namesake, as `refresh` does by `child.refresh()`, isn't followed back into itself. There's a warning if the scripts may make several objects that have the method, but not if they make only one.
- A call is lost if it goes through a replaced or saved function (`helpers.cut = loud`, `old = cut`), `property(...)`, `setattr` on a property, `partialmethod`, `@singledispatch`, a `__private` method that a subclass also has, or an `import` inside a handler.
- A handler is left out if its only action is inside a test, as in `elif obs.mute() and e["key"] == 3`, and sometimes if it's in an assignment under `else`.

### A field is wrong
A wrong field can rule out a handler that really runs.
- A change to a dictionary is missed if it's made by an unknown object's method, through `.values()` or `.items()`, or under another name in a loop. So are a list's `reverse` and `sort`, and a set's `difference_update`.
- A table that's handed to a library is still trusted. So is a setting that's changed from outside, as by `parse_args(namespace=Settings)` or `exec`.
- A task or a generator gets the values from when it was made, and not from when it runs.
- A helper that's called again may give its earlier answer, if only a nested dictionary or a closure's variable has changed.
- In an f-string, 3.0 is taken for 3, even in a sum. An Enum's member may give the wrong text if the Enum has its own `__str__`, is a `Flag`, or also inherits from `str`, `int` or another of your Enums.
- A comprehension's variable may hide a module's, a `:=` in `any(...)` is taken to run on every item, and a set's items are taken as they're written, even if two are equal.
- A first parameter that takes the whole dictionary, but is named for one of its keys, is taken to be that field.

A field can also be `?` where you could tell its value, and then handlers that can't run are listed.
- A field that never stops changing is given up on, so that the report ends. So is a countdown from over about 3,000, and so are fields that would add about 50,000 lines to the tree. Such a field is `?` each time that its announcement is made, even the first.
- Any operator but `+` and `-` gives `?`. So do a fraction, True or False in a sum, text plus a number, any number of 2^53 or more in size, and a built text of over 10,000 characters. A sum isn't worked out inside a condition, a table's key or an event's name.
- A field is often `?` if it's worked out by a helper's helper, a `@staticmethod`, or a default such as `by=STEP`. One that's changed in place is `?` even to the handler that changes it.
- A key such as `int(e["key"])` isn't looked up. There's a warning if the lookup gives a name or a function.

### A loop's label or a note is wrong
- A `guarded` loop may never stop, since a test that can't be read is taken for a guard. `.title()`, `in T.keys()`, a helper that ends in `return True` and `case {"key": k}` are such tests. So is a test of a field that's changed in place, passed on by `e | {...}`, chosen by `if` and `else`, or put through an f-string while unknown.
- A counter is a guard if it was never known, or is tested against an unknown value, as in `e["n"] < e["last"]`.
- A lookup may be taken for a guard though `SOUNDS.keys()`, an earlier `SOUNDS.get(key)` or a flag has ruled out a missing key. A row or a default that a check rules out is usually still shown and counted, and is taken for a guard if it leads out of the loop.
- `NO GUARD as far as followed` can be a false alarm. A countdown from 3,600 gets that label. After `if e["n"] > 3 and obs.busy(): return`, so does a counter that climbs from 1, though `busy()` can stop it.
- A loop may get too bad a label if its conditions contradict each other, if only a text method ends it, or if it's stopped by a `raise` or an `assert` in a helper that doesn't announce.
- The keyword in `@bus.on("x", scene="live")` isn't read as a filter. The handler is listed for every scene, and a loop that the filter stops is `NO GUARD`.
- After a `return` inside nested `if`s, a note such as `unless obs.muted()` may be false, since it leaves out the outer test. The counts are still right.

### A script is skipped
- In a folder, .pyw files, links to folders, hidden names, venv, site-packages and node_modules are skipped.
- A module that you don't give isn't read, and a `*` import of one is taken to replace nothing.
- A script that's too deeply nested, as with a chain of 800 `elif`s, is refused with an error, so there's no report at all.

### A run is slow
- A cascade of 2,000 handlers takes about a second, but time doubles for each handler that adds its own mark to an event and announces it again. Fifteen of those take two seconds.
- A countdown from 2,900 prints 50 MB, and 2,000 handlers that each add their own number to a field take about ten seconds.
- Lookups of different keys in one statement multiply, so two in tables of 200 rows take from 5 to 20 seconds.
- A dictionary of 10,000 rows takes ten seconds to read, and one of 30,000 takes three minutes, even if nothing uses it.
- A tangled script of 1,800 lines can take over a minute.
