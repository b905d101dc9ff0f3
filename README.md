# Event Cascade Mapper

This command reads Python scripts, without running them, and shows everything that one event can set off: the tree of handlers and events, the most times each handler could run, the feedback loops, and the events that nobody hears.

Build it with `stet build`, which needs Python 3.11 or later and writes tmp/main. Keep the folder main.foreign beside that.

    tmp/main [--with FIELD=VALUE]... [--announce NAME]... [--subscribe NAME]... EVENT SCRIPT...

Each SCRIPT is a file or a folder. `--with` says what's known of the starting event, as in `tmp/main scene.changed example --with scene=live`. The exit code is 0 for any report, 2 for bad input and 3 if output was lost.

```
$ tmp/main button.brb example
button.brb
└─ take_a_break()  example/scenes.py:5
   ├─ scene.changed {scene="brb"}  [*2]
   │  ├─ mute_for_break()  example/scenes.py:11
   │  │  └─ mic.mute  [same as *1]
   │  └─ update_screens()  example/screens.py:5
   │     ├─ screen.show {scene="brb", screen="left"}
   │     │  └─ keep_in_sync()  example/screens.py:11
   │     │     └─ scene.changed {scene="brb"}  [loop 1 back to *2, cut here: NO GUARD]
   │     └─ screen.show {scene="brb", screen="right"}  [unheard]
   └─ mic.mute  [*1]
      └─ mute()  example/scenes.py:24
         └─ light.red  [unheard]

Most runs of each handler:
  unbounded  mute_for_break()  example/scenes.py:11   can fire more than once
  unbounded  update_screens()  example/screens.py:5   can fire more than once
  unbounded  mute()            example/scenes.py:24   can fire more than once
  unbounded  keep_in_sync()    example/screens.py:11  can fire more than once
          1  take_a_break()    example/scenes.py:5

Loops:
  loop 1: NO GUARD
    scene.changed → update_screens() → screen.show  example/screens.py:7
    screen.show → keep_in_sync() → scene.changed  example/screens.py:13

Unheard events:
  screen.show {scene="brb", screen="right"}: every handler's condition rules it out
  light.red: announced at example/scenes.py:26, but nothing subscribes
  chat.say: announced at example/scenes.py:20, but nothing subscribes  [outside this cascade]
```

## Reading the report
- An event is expanded once for each set of known contents. `*1` marks that place, and `same as *1` is another route to it. Counts include every route.
- `?` is a field that isn't known, `…` means there may be others, and `#1` is a value that was passed by position.
- A loop with `NO GUARD` has a way round that never stops. With `NO GUARD once it starts`, it has conditions, but they can be passed on fields that it never changes, so the right contents keep it going. A `guarded` loop has a condition that could stop it, which is shown for you to judge.
- A loop with `NO GUARD as far as followed` is only guarded by tests of fields that were known, and then given up on, as in `if e["n"] > 0: emit("tick", n=e["n"] + 1)` from `n=1`. Its conditions are shown. **It may still stop beyond the limit, which is about 3,000 events in a row,** so a countdown from 3,600 has this label too. The limit comes sooner for a long text or a wide tree, and at a number of 2^53 or a text of 10,000 characters.
- **A `guarded` loop may be one whose test couldn't be read, and it may never stop.** Any test that isn't of the kinds below, such as `e["text"].title() == "Brb"`, is taken to be a guard. So is a test of a field that a handler changes in place, of a counter that was never known, or of one against a value that isn't known, as in `e["n"] < e["last"]`.
- A count is an upper bound. A condition that the known contents don't settle may go either way, each time that it's tested.

## What it reads
| | For example |
|-|-|
| Announcements, by `emit`, `announce`, `publish`, `dispatch`, `fire`, `trigger` or an `--announce` name | `bus.emit("scene", {"name": "brb"})`, `emit(SCENE, name="brb")`, `emit("scene", "brb")`, `emit("scene", {**event, "synced": True})` |
| Subscriptions, by `on`, `once`, `subscribe`, `listen`, `add_listener` or a `--subscribe` name | `@bus.on("scene")`, `bus.subscribe("scene", self.draw)`, `@on("scene", when=lambda e: e["name"] == "brb")` |
| Fields | `event["name"]`, `event.get("name")`, `event.name`, or the handler's parameters |
| Text methods on a field, with no arguments | `lower()`, `upper()` and `strip()`, alone or chained, as in `text = event["text"].strip().lower()`. The result is known if the field holds known ASCII text. |
| Tables, which are dictionaries that are written out and never changed | `BUTTONS[event["key"]]`, `BUTTONS.get(key, "deck.unbound")`, `key in BUTTONS`, `name, scene = ROWS[key]`, `ACTIONS[key]()` |
| Names that are built from fields | `emit(event["to"])`, `emit(f"scene.{event['name'].lower()}")`, `emit("sound." + name)`, `emit("light.on" if live else "light.off")` |
| Fields that are worked out, as text in the way that a name is, or as whole numbers with `+` and `-` | `emit("scene", name=f"cam{event['key']}")`, `emit("page", {"page": event["page"] + 1})`, `emit("meter", level - step)` |
| Patterns, where `*` is any run of characters | `@bus.on("scene.*")`, `bus.on("*", log)` |
| Conditions, in `if`, `while`, `assert` and `match` | `==`, `!=`, `<`, `<=`, `>`, `>=`, `is`, `in`, `startswith`, `endswith`, `and`, `or`, `not` |

It follows constants, imports, helpers, methods, properties, callbacks and `with` blocks across the scripts that you give it, and can't see into other modules. If it can't tell a call's event, handler or function, what a decorator does, or when Python calls a method such as `__setattr__`, the report ends with a list of those places. NOTES.md says what it takes for granted.

**An import means what it does in Python.** It's looked for in the script's own folder, or above its package, and a later import replaces an earlier value. A script in any other folder is taken if it has what your scripts take from that name. If a name could come from either of two scripts, as under `if` and `else`, a value that differs is `?`, and a call that could announce or subscribe is listed as `can't tell which function is called here`. A `*` import of a module that you didn't give is taken to replace nothing.

**Plugins that are made without naming their class are counted or reported.** What your own class decorators, `__init_subclass__` and metaclass `__init__` make is counted. For `for cls in Plugin.__subclasses__(): cls()`, or a loop over a list that you fill, the subscription is listed as `a loop subscribes this on each round`. For other ways it's `can't tell how many objects subscribe this`. If an object's class can't be told, it may have any subclass's method. **A library is taken not to make objects of a class that your scripts make themselves.**

**A function that you give to one of these timers or threads is treated like a direct call.** In a handler, it's followed if it can be told, and is otherwise listed at that line. A library's function and the call's other arguments give no warning.

| | The calls, which are recognized by their names |
|-|-|
| threading and multiprocessing | `Timer`, `Thread`, `Process` and your subclasses of them, and `start_new_thread` |
| asyncio | `to_thread`, `run_in_executor`, `call_later`, `call_at`, `call_soon`, `call_soon_threadsafe` |
| Pools | `submit`, `map` and `apply_async`, on something whose name or class ends in `pool` or `executor` |
| sched, Tk, Qt and OBS | `enter`, `enterabs`, `after`, `after_idle`, `singleShot(ms, function)`, `timer_add` |

Any other library's call only follows a function that can be told, **and loses one that's chosen as the script runs, with no warning.**

A known key picks its row of a table. If the key isn't known, every row is shown with a note such as `if e['key'] == 2`. A built name is followed if all of its parts are known, and is otherwise listed at the end, if the cascade reaches it.

A field that's worked out from known parts is known like any other, so a countdown is followed to its end. Any other operator, a fraction, True or False in a sum, text plus a number, or a result of 2^53 or more in size gives `?`, with no warning. A sum isn't worked out inside a condition, a table's key or an event's name.

**A field that never stops changing stays `?`, so that the report ends.** That goes for a counter in a loop that the known contents don't end, for a countdown from over about 3,000, and for fields whose values would add about 50,000 lines to the tree. Such a field is `?` each time that its announcement is made, even the first. The fields that add most go first, and the rest stay known.

A lookup that can fail, such as `SOUNDS[e["scene"]]`, is a guard, and what follows it has the note `if e['scene'] in SOUNDS`. It's no guard where `in` or `not in` has already found the same key in that table, or in one whose keys it all has. Tables have these limits:
- **If some other kind of test rules out a missing key, the lookup may still be taken for a guard.** `key in SOUNDS.keys()` is one, and so are an earlier `if SOUNDS.get(key)` and a flag that's set under an `if`.
- A row or a default that a check rules out is still shown and counted, and is taken for a guard if it leads out of the loop. It's only left out if the same statement would fail on it.
- **A table that's handed to a library, as in `rig.load(BUTTONS)`, is still trusted.** If the library changes it, a handler may be missing with no warning.
- A key such as `int(e["key"])` isn't looked up, since it's neither a constant nor a field. The lookup is reported if it gives a name or a function.

**In an f-string, 3.0 can't be told from 3.** A field that holds either gives `light.3`, though Python would announce `light.3.0` for the first. That holds for text that fills a field too, and for a sum with 3.0 in it. In the same way, a member of a `str` Enum gives its value, though Python may give its name.

**A tree of objects is counted once.** Say that `refresh` can announce or subscribe, and calls `child.refresh()` on an object whose class can't be told. That may be a library's method, so it isn't followed back into `refresh`, and the counts may be too low. If the scripts may make more than one object that has the method, the call is listed as `can't tell whose refresh() is called here`. If they make only one, as with a wrapper around a library, nothing is said. That holds even if the one object is its own child, or if a script that you didn't give makes more.

A cascade of 2,000 handlers takes about a second. Time grows with the number of different contents, which doubles for each handler that adds its own mark to an event and announces it again: 15 of those take two seconds. Worked-out fields add contents too: a countdown from 2,900 takes half a second and prints 50 MB, and 2,000 handlers that each add their own number take about ten seconds. Ten lookups in a table of 200 rows take under a second, or about three if every row is in a loop. Lookups of different keys in one statement multiply, and two of 200 rows take from 5 to 20 seconds. A tangled program of 30,000 lines can take several minutes to read.

## What's proved, and what's tested
The Python in src/script_reader turns each handler into a list of steps: its tests, its announcements and its other work. The Stet in src does the rest. **The proofs are about those steps, and not about your scripts.** If a script is misread, a handler can be missing, a count too low or a field wrong, with no warning. REVIEWS.md lists the cases that have been found, and which are fixed. Nor do the proofs cover printing the report, or show that the program finishes.

**Proved**
- **No handler or route is missing.** For any starting event that fits `--with`, the cascade has every handler that could act and every event that those could announce, under its real name. It stops at a built name with a part that isn't known, and collects that place for the list of what can't be read.
- **A contradicted handler is left out.** A handler is listed under an event exactly if its name or pattern fits, and it can get to something that it does without passing a test that the known fields contradict. An early `return` counts. Each subscription is listed once, in its order.
- **A known field is true.** A field that's passed on keeps its value, and one that's worked out has the only value that its parts could give.
- **A known field stays known, with two exceptions.** It becomes `?` if one of the event's handlers may change it in place, or if it's worked out and is given up on. A `?` rules no handler out. The proofs would allow giving up on every worked-out field, so it's only tested that any of them is known.
- **Sharing loses nothing.** Two announcements only share a place in the tree if they're of the same event, and every handler's tests and announcements come out the same for both.
- **No count is too low for the routes in the cascade.** Each handler's count covers all of them, however deep. What lies beyond a name that can't be read isn't counted. A handler that only subscribes with `once` may be capped at its number of subscriptions.
- **A loop is labeled plain `NO GUARD` exactly if no condition could stop it,** taking each condition that the known fields don't settle to be able to go either way. So a loop with another label may still never stop. Finding the loops, and choosing among the other three labels, are only tested.

A handler's only parameter is taken to be the field of that name if the event has one listed, and otherwise all of the contents. The proofs assume that your bus does the same.

**Only tested**

| What | Against |
|-|-|
| Reading Python, and warning of what can't be read | Generated scripts that are run on a real bus. test/real_bus.py varies the control flow, and test/real_shapes.py the classes, imports, parameters, filters, `once`, decorators, `with` blocks and callbacks. The other test/real_*.py scripts combine listed ways to change a constant or a dictionary, set an attribute in `__init__`, make a tree of objects, pass arguments, test them, subscribe, name a helper and reach a function. Other ways to write a script have only examples, or no test, and may be misread with no warning. |
| Imports | Generated folders that Python really imports. test/real_imports.py varies the folders and the ways to name a script, and test/real_rebinding.py the order and the conditions of a name's bindings. test/real_bystanders.py adds scripts that nothing imports, and wants the same report. Scripts in folders that Python wouldn't search by itself have only examples. |
| Plugins, timers and threads | Listed ways to make plugins, replace their methods, choose a function and hand it over, which test/real_plugins.py and test/real_timers.py combine and run. Some of the calls in the table of timers have only examples. |
| Tables, which the reader writes out as steps | test/real_tables.py compares generated ones with their rows written out with `if` and `elif`, and with real runs. test/real_lookups.py runs handlers that mix several lookups, and checks that no count is too low. test/real_checks.py runs handlers that check their keys, and wants a lookup to be a guard, and to be shown, exactly if some run fails there. test/real_table_changes.py combines listed ways to change a table, and test/real_repeats.py ways to hand two to one helper. |
| Reading patterns and built names, and the digits that a number gives | Generated scripts on a real bus, in test/real_patterns.py, and examples |
| Reading the fields that are worked out, and what each `+`, `-` and f-string gives, which the proofs take as given | Python's own answers and generated scripts on a real bus, in test/real_fields.py, and examples |
| Giving up on the fields that never stop changing, and keeping the others | The same scripts, examples, and the runaway loops of test/large_fields.py |
| Unheard events, reading `--with`, and which starting events are accepted | The same runs, and examples |
| Comparing values, judging their truth and what `lower()`, `upper()` and `strip()` give, which the proofs take as given | Python's own answers, in test/comparisons.py and test/real_texts.py |
| That no count is too high | A plain model, and those real runs whose conditions are all known |
| Finding the loops, and cutting each in the tree | Plain models, on generated cascades |
| `NO GUARD once it starts` or `guarded` | Trying every way to stop generated loops, in test/real_loops.py. It checks each script's worst label, and its conditions never contradict each other. Ones that do can be given the worse label. test/real_texts.py runs listed loops that test a field, or pass it on, through text methods. One that its own method ends can get the worse label too, unless the test that ends it is `==`, `!=` or `in` a list. |
| `NO GUARD as far as followed` or `guarded` | test/real_fields.py, where no real storm may be `guarded`, and listed counters go round with and without another guard. Examples. |
| Printing, that a `guarded` loop shows a condition, that equal contents are expanded once, and that the report ends | All of the above, examples, and the large cascades of test/large.py |

**Checked at run time.** The program can only read the paths on its command line, and its Python has no access to your files or the network. A handler's steps from the reader have to jump forward.
