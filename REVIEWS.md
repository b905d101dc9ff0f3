# Reviews

Since these were written, bugs 1 and 2 of the first review have been fixed, and bugs 1, 2 and 4 of the second. So have the plugins in the second's bug 6, and a counter that never stops now has its own label. The rest still stand, except that a class under `@bus.on` (the second's bug 5) is now reported.

## 2027-01-09, at a7b22f2 (fields that handlers work out)
I ran about 100 small scripts through the built program, and most of them on a real bus too. They covered worked-out fields with helpers, subclasses, tasks, loops and shared dictionaries, imports across folders, and the gaps that README.md and NOTES.md name. I found nothing wrong with sums at 2^53, countdowns beside runaways, many counters at once, comments and texts that look like calls, a BOM, Latin-1, a link, a file that's cut short or named twice, or one project inside another. The slowest was 16 handlers that each count their own field, at 8 seconds and 314 MB.

### Bugs, worst first
Each was seen with `main --with key=2 go .`. Every script begins with `from rig import bus`, and deck.py ends with this handler, where NAME is the name that's really announced:

```python
@bus.on("scene")
def mute(e):
    if e["name"] == NAME: bus.emit("mic.mute")
```

In 1 to 7 the exit code is 0 and **there's no warning**. They break rule 1 (no handler is missing), rule 3 (no count is too low) or rule 10 (a known field is the real one). `?` or a warning would also be a right answer.

**1. An import is taken from the wrong script.**
- show/cam/main.py has `from ..helpers import cut` and a `go` handler that calls `cut()`. show/helpers.py has `def cut(): bus.emit("mic.mute")`, and there's also a show/cam/helpers.py, even an empty one. Python announces `mic.mute`. The report shows `go()` announcing nothing, and calls `mic.mute` `outside this cascade`. So it does for `from .. import cut`, with `cut` in show/\_\_init\_\_.py and an empty show/cam/\_\_init\_\_.py.
- With `from ..config import SCENE`, and a config.py in both folders, the field has the inner folder's value. Python gives the outer one's.
- deck.py has `SCENE = "brb"`, then `from local_settings import *`, which sets `SCENE = "live"`. `go` does `bus.emit("scene", name=SCENE)`. Python sends `"live"`. The report shows `name="brb"` and leaves `mute()` out. The same goes for `from defaults import SCENE` followed by `from local_settings import SCENE`.
- deck.py has `if sys.platform == "win32": from win import switch`, `else: from mac import switch`, and `go` calls `switch()`. Only the one in mac.py announces, by `bus.emit("go", key=2)`. That's a storm anywhere but on Windows. The report says `Loops: none`, and that `go()` runs once.

**2. A subclass's method is passed over, so a handler and its storm disappear.**
```python
class Plugin:
    def __init__(self): bus.on("go", self.handle)
    def wants(self, e): return False
    def handle(self, e):
        if self.wants(e): bus.emit("go", key=e["key"])
class Echo(Plugin):
    def wants(self, e): return True
for cls in Plugin.__subclasses__(): cls()
```
It never stops, so the report should have `handle()` and a loop. It has neither, and says `every handler's condition rules it out`. With a plain `Echo()` the subclass is followed. Fields go wrong in the same way:
```python
class Deck:
    def label(self, key): return f"cam{key}"
    def press(self, e): bus.emit("scene", name=self.label(e["key"]))
class Phone(Deck):
    def label(self, key): return f"phone{key}"
DECKS = []
DECKS.append(Phone())
@bus.on("go")
def go(e):
    for deck in DECKS: deck.press(e)
```
Python sends `"phone2"`. The report shows `name="cam2"` and leaves `mute()` out.

**3. A change to a dictionary is missed.** Here Python sends `"live"`, but the report shows `name="brb"` and leaves `mute()` out:
```python
class Rename:
    def apply(self, msg): msg["name"] = "live"
class Log:
    def apply(self, msg): print(msg)
FILTERS = []
FILTERS.append(Rename())
@bus.on("go")
def go(e):
    msg = {"name": "brb"}
    for f in FILTERS: f.apply(msg)
    bus.emit("scene", msg)
```
So it does with each of these as the body of `go`:
```python
screens = {"left": {"name": "brb"}, "right": {"name": "brb"}}
for s in screens.values(): s["name"] = "live"
bus.emit("scene", screens["left"])
```
```python
first = cur = {"name": "brb"}
for i in range(3):
    cur["name"] = "live"
    cur = dict(cur)
bus.emit("scene", first)
```

**4. A task is given the values from when it was made, and not from when it runs.** With this as the body of `go`, Python sends `"cam2"` twice, so the microphone is muted twice. The report shows `"cam1"` and `"cam2"`, and says that `mute()` runs at most once.
```python
for cam in (1, 2):
    async def cut(): bus.emit("scene", name=f"cam{cam}")
    asyncio.create_task(cut())
```
A dictionary that's changed just after `asyncio.create_task(send(msg))` is shown with its old value too, and so is a variable that's changed before a generator expression is used.

**5. A helper that's called again gives its earlier answer.** Take `def label(m): return f"cam{m['pos']['n']}"`. With this as the body of `go`, Python sends `"cam2"` and then `"cam3"`. The report shows `"cam2"` twice and leaves `mute()` out.
```python
msg = {"pos": {"n": e["key"]}}
bus.emit("scene", name=label(msg))
msg["pos"]["n"] += 1
bus.emit("scene", name=label(msg))
```
So it does for `def call(f): return f()`, if that's given a closure whose variable changes between the calls.

**6. Some Enums give the wrong text in an f-string.** An `Enum` with `BRB = "brb"` and `def __str__(self): return self.value` sends `"brb"` for `name=f"{S.BRB}"`. The report shows `"S.BRB"` and leaves `mute()` out. A member of a `Flag`, of an `(int, Enum)` or of a subclass of the scripts' own Enum is shown as `"1"` where Python gives `"S.A"`. README.md only excuses a `str` Enum.

**7. Rarer ways to get a wrong known field.**

| In `go` | Python | The report |
|-|-|-|
| `print([scene for scene in ("brb", "intro")])`, then the module's own `scene = "live"` is sent | `"live"` | `"intro"` |
| `d = {"a": 1, "b": 2}`, and `for k, v in d.items():` does `d["b"] += 10` and sends `v` | 1, 12 | 1, 2 |
| `n = 0`, `any((n := n + i) > 0 for i in (1, 2, 3))`, then `n` is sent | 1 | 6 |

**8. A field that a helper works out is often `?`.** The ticket wants it known "also through a local variable or a helper", and nothing here gives a limit on that. Take `def cam(k): return f"cam{k}"` and `def label(k): return cam(k)`. `bus.emit("scene", name=label(e["key"]))` should show `"cam2"`. It shows `name=?`, and lists a handler that only acts on `"cam1"`, which is the ticket's own complaint. It's `?` too if the one helper is a `@staticmethod`, or uses a default such as `by=STEP` or `by=-1`. `by=1` works.

### Known gaps that could hurt, for the owner to decide
README.md or NOTES.md names each of these. I tried them, and none gives a warning.
- **A storm is labeled `guarded`.** `if e["key"] > 0: emit("go", key=e["key"] + 1)` never stops from `key=2`, which falls short of rule 5. A countdown from 3,600 gets the same label, so the two can't be told apart. Storms that test `.title()` or `in T.keys()` are `guarded` too. So is one that tests `e["t"] == "brb"` and passes on `t=f"{e['t']}"`, if `t` isn't known.
- **A handler is missing because a known field is wrong.** That happens with `--with key=2.0` and `f"cam{e['key'] + 1}"` (`"cam3"` for `"cam3.0"`), a `(str, Enum)` member in an f-string, a sum over `{e["key"], 2}` (4 for 2), a table that's given to a library which changes it, and a first parameter that takes a dictionary and is named for one of its keys. README.md doesn't mention the set or the parameter, and the set breaks rule 10.
- **A repeating timer counts once,** as in `obs.every(5, lambda: bus.emit("mic.mute"))`.
- **A field that's changed in place is lost even to the handler that changes it.** After `e["key"] += 1`, the starting event is shown as `key=?` in spite of `--with key=2`, and contradicted handlers are listed. NOTES.md only says so of "the other handlers".

## 2027-01-09, at e595d08 (a second look, at the rest of the program)
The code hasn't changed since the review above, so its bugs still stand and aren't repeated. I looked where it didn't: the names of scripts and helpers, callbacks, decorators, setup code, threads, loop labels, the tree's notes, the command line and large inputs. I ran about 140 small scripts through the built program and on a real bus. I found nothing wrong with `try` and `finally`, retry loops, filters, aliases of `emit`, odd `--with` values, a file name that isn't UTF-8, a piped script, a full disk, a list of 50,000 words or a chain of 5,000 events. Nor did anything crash on 269 modules of Python's library, with handlers and announcements put in at random, though two of them took over a minute, and I only ran one of those to its end.

### Bugs, worst first
Each was seen with `main --with key=2 go .`. Every script begins with `from rig import bus`, and deck.py has a handler `mute()` for `"mic"`. "In `go`" means in a handler `go(e)` for `"go"`.

In 1 to 9 the exit code is 0 and **there's no warning**. They break rule 1 (no handler is missing), rule 3 (no count is too low), rule 7 (what can't be read is reported) or rule 10 (a known field is the real one). A warning or `?` would also be a right answer.

**1. A script that's named like one of the bus's calls hides those calls.** In `go`, `bus.announce("go")` is a storm. Add an unrelated announce.py, which nothing imports, and the report shows `go()` announcing nothing, and says `Loops: none`. So it does for `bus.trigger` with a tools/trigger.py, and for `from rig import emit` with a tools/emit.py. With a subscribe.py, `bus.subscribe("scene", …)` is lost, and the report says that nothing subscribes to `scene`.

**2. A function that's chosen as the script runs is lost if it's handed to a timer or a thread.** Take `def loud(): bus.emit("mic")` and `def quiet(): pass`. Each of these in `go` runs `mute()` once, but the report shows `go()` announcing nothing. Calling such a function directly does give a warning.
- `Timer(0, loud if e["key"] == 2 else quiet).start()`, or the same choice made by `if` and `else`
- `Thread(target=ACTIONS[e["key"]]).start()`, after `ACTIONS = {}` and `ACTIONS[2] = loud`
- `for f in TODO: Thread(target=f).start()`, after `TODO = []` and `TODO.append(loud)`
- `Timer(0, getattr(deck, f"on_{e['key']}")).start()`, where the method `on_2` announces
- `Timer(0, self.action).start()`, where another method has set `self.action` to `loud`

So it is with `Timer(0, e["then"]).start()`, in the handler of an event that carries a function.

**3. A helper that's named `announce` isn't followed, though it does more than pass the announcement on.** NOTES.md says that such a helper is.
```python
def announce(event, **fields):
    fields["source"] = "deck"
    bus.emit(event, **fields)
@bus.on("go")
def go(e): announce("scene", name="brb")
@bus.on("scene")
def show(e):
    if e.get("source") == "deck": bus.emit("mic")
```
`show()` and `mute()` both run. The report has neither, and says `every handler's condition rules it out`. If the helper is named `send`, they're there. If it sets `fields["name"] = "live"`, the report shows `name="brb"`. If it does `event = "deck." + event`, the report has the wrong event, and calls it unheard. If it returns early on a `busy` flag, a loop that stops is labeled `NO GUARD`.

**4. More imports are taken from the wrong script, or from none.** Unlike those above, these are plain absolute imports. In each, `go` calls a function that announces `"mic"`, and the report shows it announcing nothing.
- There's an audio/actions.py and a video/actions.py, and only the second's `run()` announces. deck.py has `from video import actions` and calls `actions.run()`. So it is with `import video.actions`.
- show/deck.py has `from show import cut`, which is in show/\_\_init\_\_.py. `main go show` is right, but `main go .` from inside show loses `mute()`.
- `cut` is in helpers/\_\_init\_\_.py, and there's an old helpers.py beside that folder. Python takes the package.
- helpers.py is a link to a_helpers_v2.py in the same folder. It's right if the target is named helpers_v2.py.

**5. Some of the scripts' own decorators are passed over.** NOTES.md says that one is reported if it announces, or doesn't just pass its arguments on once.
- `muted` is a `@contextmanager` that announces `"mic"`, and `go` has `@muted()` below `@bus.on("go")`. `mute()` runs, and the report leaves it out. `with muted():` is followed.
- `go` announces `"mic"` and has `@twice(gap=1)`, whose wrapper calls it twice. `twice` can be used with or without arguments, so it ends with `return deco(f) if f else deco`. The report says that `mute()` runs once. With a plain `return deco` there's a warning. A decorator that announces, and begins `if f is None: return partial(muting, gap=gap)`, is lost too.
- `@bus.on("scene")` is on a class whose `__init__` announces `"mic"`. The report says that nothing subscribes to `scene`.

**6. A handler that's subscribed twice is counted once.** Finding these is one of the spec's three aims.
```python
class Screen:
    def __init__(self): bus.on("go", self.handle)
    def handle(self, e): bus.emit("mic")
class Left(Screen): pass
class Right(Screen): pass
for cls in Screen.__subclasses__(): cls()
```
`handle()` and `mute()` each run twice, and the report says once. NOTES.md promises a warning for a loop whose items aren't written out. It's the same if a class decorator makes each object, or if a function `wire` that subscribes is called twice through a list or through `partial(wire, bus)`. With `on_go = partial(bus.on, "go")`, or `hook = bus.once if testing else bus.on`, the handlers that those subscribe are missing altogether.

**7. Some threads aren't followed from `start`.** NOTES.md says that a Thread's `start` calls its `run`. In each of these, `mute()` runs and the report leaves it out.
- `class Job(Thread)`, and `class Mute(Job)` with a `run` that announces. `go` calls `Mute().start()`. So it is for a subclass of `Timer`.
- `self.timer = Timer(0, self.loud)` is in `__init__`, and the handler calls `self.timer.start()`. So it is for a module's timer.

**8. A list or a set is trusted after it has been changed.** In `go`:
```python
cams = ["left", "right"]
cams.reverse()
main, side = cams
bus.emit("scene", name=main)
```
Python sends `"right"`. The report shows `name="left"`, and leaves out a handler that tests for `"right"`. `cams.sort()` does the same. After `SKIP = {1, 2}` and `SKIP.difference_update([2])`, a handler that tests `e["key"] not in SKIP` is said to be ruled out.

**9. Rarer ways to lose a handler.** In each, the handler in the last column runs, and the report leaves it out.

| The scripts | In `go` | What's missing |
|-|-|-|
| deck.py sets `helpers.cut = loud`, and `switch()` in helpers.py calls `cut()` | `helpers.switch()` | `mute()` |
| `old = cut` saves a function that announces, and `cut` is then defined again | `old()` | `mute()` |
| `muted = property(None, _set)`, where `_set` announces | `m.muted = True` | `mute()` |
| A `@muted.setter` that announces | `setattr(m, "muted", True)` | `mute()` |
| `cut = partialmethod(set, True)`, where `set` announces | `m.cut()` | `mute()` |
| `@act.register` on a function that announces, for a `@singledispatch` | `act(e["key"])` | `mute()` |
| A class's `__cut` announces, and the object's subclass has a `__cut` of its own | `self.__cut()`, in the base class | `mute()` |
| macro.py announces as it's loaded | `import macro` | `mute()` |
| | `if e["key"] == 1: obs.start()`, `else: reply = requests.get(URL)` | `go()` itself |

**10. A large dictionary takes minutes to read.** emotes.py has nothing but `EMOTES = {"emote0": 0, "emote1": 1, …}`, and nothing uses it. With 10,000 rows the report takes 10 seconds, with 20,000 a minute, and with 30,000 over three minutes. With 50,000 I stopped it after two. Python runs the one of 30,000 in 0.2 seconds, and a list of 50,000 is read in two. README.md only warns of a tangled program. Those can be slow at a much smaller size than it says, too: argparse.py, with about 70 of its functions made handlers and 18 announcements put in, has 1,800 lines and takes 86 seconds.

**11. A storm is labeled `guarded` if it adds a field with `|`.** In `go`, `if e["key"] == 2: bus.emit("go", e | {"again": True})` never stops. Its only test is of a listed kind, on a field that it never changes, so rule 5 wants `NO GUARD`. That's the label with `{**e, "again": True}`.

**12. A note can be false.** In `go`:
```python
if obs.live():
    if obs.muted(): return
elif not obs.muted(): return
bus.emit("mic")
```
`mic` has the notes `unless obs.muted(); unless not obs.muted()`, which say that it can never be announced. It's announced when live and not muted, or muted and not live. Without the `elif`, the note is `unless obs.muted()`, though it's announced whenever the stream isn't live. The counts are right.

### Gaps that could hurt, for the owner to decide
I tried each of these, and only the last says that anything is wrong. README.md or NOTES.md names them, or an owner could fairly have wanted them.
- **A wrapper beside a way to subscribe is taken for the bus.** A `Plugin` class with `on` and `emit`, where `emit` adds `source="deck"`, loses the handlers that test for that. Any `def listen()` in a script has the same effect on that script's `def trigger(scene)`: `trigger("brb")` is shown as an event `brb`, and what it really announces is missing.
- **Scripts are skipped without a word.** That goes for a linked folder, such as a `common` that two shows share, and for a .pyw file, which NOTES.md doesn't mention. A storm through overlay.pyw gave `Loops: none`.
- **`--announce bus.send` is accepted, but matches nothing,** so a storm gave `Loops: none`. `--announce send` works.
- **What a library calls back isn't seen.** A handler under a library's `@retry` ran three times and is counted once. A `logging.Handler` of the scripts' own that announces is missing from a handler that logs.
- **A setting that's changed from outside is trusted,** as by `parse_args(namespace=Settings)`, `exec` or `object.__setattr__`. A handler that tests the new value is left out.
- **A handler whose only action is in a test is left out,** as with `elif obs.mute() and e["key"] == 3`, though it does mute.
- **More storms are labeled `guarded`,** though they only test a known field with `==`. That happens if the test is in a helper that ends `return True` or `return False`, if `case {"key": k}` takes the field, or if `if` and `else` choose the value that's passed on.
- **A chain of 800 `elif`s is refused** as too deeply nested, so there's no report at all. One of 300 is read.
