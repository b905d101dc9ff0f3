# Reviews

## 2027-01-09, at a7b22f2 (fields that handlers work out)
I ran about 100 small scripts through the built program, and most of them on a real bus too. They covered worked-out fields with helpers, subclasses, tasks, loops and shared dictionaries, imports across folders, and the gaps that README.md and NOTES.md name. I found nothing wrong with sums at 2^53, countdowns beside runaways, many counters at once, comments and texts that look like calls, a BOM, Latin-1, a link, a file that's cut short or named twice, or one project inside another. The slowest was 16 handlers that each count their own field, at 8 seconds and 314 MB.

### Bugs, worst first
Each was seen with `main --with key=2 go .`. Every script begins with `from rig import bus`, and deck.py ends with this handler, where NAME is the name that's really announced:

```python
@bus.on("scene")
def mute(e):
    if e["name"] == NAME: bus.emit("mic.mute")
```

In 1 to 7 the exit code is 0 and **there's no warning**. They break rule 1 (no handler is missing), rule 3 (no count is too low) or rule 10 (a known field is the real one). `?` or a warning would also be a right answer.

**1. An import is taken from the wrong script.**
- show/cam/main.py has `from ..helpers import cut` and a `go` handler that calls `cut()`. show/helpers.py has `def cut(): bus.emit("mic.mute")`, and there's also a show/cam/helpers.py, even an empty one. Python announces `mic.mute`. The report shows `go()` announcing nothing, and calls `mic.mute` `outside this cascade`. So it does for `from .. import cut`, with `cut` in show/\_\_init\_\_.py and an empty show/cam/\_\_init\_\_.py.
- With `from ..config import SCENE`, and a config.py in both folders, the field has the inner folder's value. Python gives the outer one's.
- deck.py has `SCENE = "brb"`, then `from local_settings import *`, which sets `SCENE = "live"`. `go` does `bus.emit("scene", name=SCENE)`. Python sends `"live"`. The report shows `name="brb"` and leaves `mute()` out. The same goes for `from defaults import SCENE` followed by `from local_settings import SCENE`.
- deck.py has `if sys.platform == "win32": from win import switch`, `else: from mac import switch`, and `go` calls `switch()`. Only the one in mac.py announces, by `bus.emit("go", key=2)`. That's a storm anywhere but on Windows. The report says `Loops: none`, and that `go()` runs once.

**2. A subclass's method is passed over, so a handler and its storm disappear.**
```python
class Plugin:
    def __init__(self): bus.on("go", self.handle)
    def wants(self, e): return False
    def handle(self, e):
        if self.wants(e): bus.emit("go", key=e["key"])
class Echo(Plugin):
    def wants(self, e): return True
for cls in Plugin.__subclasses__(): cls()
```
It never stops, so the report should have `handle()` and a loop. It has neither, and says `every handler's condition rules it out`. With a plain `Echo()` the subclass is followed. Fields go wrong in the same way:
```python
class Deck:
    def label(self, key): return f"cam{key}"
    def press(self, e): bus.emit("scene", name=self.label(e["key"]))
class Phone(Deck):
    def label(self, key): return f"phone{key}"
DECKS = []
DECKS.append(Phone())
@bus.on("go")
def go(e):
    for deck in DECKS: deck.press(e)
```
Python sends `"phone2"`. The report shows `name="cam2"` and leaves `mute()` out.

**3. A change to a dictionary is missed.** Here Python sends `"live"`, but the report shows `name="brb"` and leaves `mute()` out:
```python
class Rename:
    def apply(self, msg): msg["name"] = "live"
class Log:
    def apply(self, msg): print(msg)
FILTERS = []
FILTERS.append(Rename())
@bus.on("go")
def go(e):
    msg = {"name": "brb"}
    for f in FILTERS: f.apply(msg)
    bus.emit("scene", msg)
```
So it does with each of these as the body of `go`:
```python
screens = {"left": {"name": "brb"}, "right": {"name": "brb"}}
for s in screens.values(): s["name"] = "live"
bus.emit("scene", screens["left"])
```
```python
first = cur = {"name": "brb"}
for i in range(3):
    cur["name"] = "live"
    cur = dict(cur)
bus.emit("scene", first)
```

**4. A task is given the values from when it was made, and not from when it runs.** With this as the body of `go`, Python sends `"cam2"` twice, so the microphone is muted twice. The report shows `"cam1"` and `"cam2"`, and says that `mute()` runs at most once.
```python
for cam in (1, 2):
    async def cut(): bus.emit("scene", name=f"cam{cam}")
    asyncio.create_task(cut())
```
A dictionary that's changed just after `asyncio.create_task(send(msg))` is shown with its old value too, and so is a variable that's changed before a generator expression is used.

**5. A helper that's called again gives its earlier answer.** Take `def label(m): return f"cam{m['pos']['n']}"`. With this as the body of `go`, Python sends `"cam2"` and then `"cam3"`. The report shows `"cam2"` twice and leaves `mute()` out.
```python
msg = {"pos": {"n": e["key"]}}
bus.emit("scene", name=label(msg))
msg["pos"]["n"] += 1
bus.emit("scene", name=label(msg))
```
So it does for `def call(f): return f()`, if that's given a closure whose variable changes between the calls.

**6. Some Enums give the wrong text in an f-string.** An `Enum` with `BRB = "brb"` and `def __str__(self): return self.value` sends `"brb"` for `name=f"{S.BRB}"`. The report shows `"S.BRB"` and leaves `mute()` out. A member of a `Flag`, of an `(int, Enum)` or of a subclass of the scripts' own Enum is shown as `"1"` where Python gives `"S.A"`. README.md only excuses a `str` Enum.

**7. Rarer ways to get a wrong known field.**

| In `go` | Python | The report |
|-|-|-|
| `print([scene for scene in ("brb", "intro")])`, then the module's own `scene = "live"` is sent | `"live"` | `"intro"` |
| `d = {"a": 1, "b": 2}`, and `for k, v in d.items():` does `d["b"] += 10` and sends `v` | 1, 12 | 1, 2 |
| `n = 0`, `any((n := n + i) > 0 for i in (1, 2, 3))`, then `n` is sent | 1 | 6 |

**8. A field that a helper works out is often `?`.** The ticket wants it known "also through a local variable or a helper", and nothing here gives a limit on that. Take `def cam(k): return f"cam{k}"` and `def label(k): return cam(k)`. `bus.emit("scene", name=label(e["key"]))` should show `"cam2"`. It shows `name=?`, and lists a handler that only acts on `"cam1"`, which is the ticket's own complaint. It's `?` too if the one helper is a `@staticmethod`, or uses a default such as `by=STEP` or `by=-1`. `by=1` works.

### Known gaps that could hurt, for the owner to decide
README.md or NOTES.md names each of these. I tried them, and none gives a warning.
- **A storm is labeled `guarded`.** `if e["key"] > 0: emit("go", key=e["key"] + 1)` never stops from `key=2`, which falls short of rule 5. A countdown from 3,600 gets the same label, so the two can't be told apart. Storms that test `.title()` or `in T.keys()` are `guarded` too. So is one that tests `e["t"] == "brb"` and passes on `t=f"{e['t']}"`, if `t` isn't known.
- **A handler is missing because a known field is wrong.** That happens with `--with key=2.0` and `f"cam{e['key'] + 1}"` (`"cam3"` for `"cam3.0"`), a `(str, Enum)` member in an f-string, a sum over `{e["key"], 2}` (4 for 2), a table that's given to a library which changes it, and a first parameter that takes a dictionary and is named for one of its keys. README.md doesn't mention the set or the parameter, and the set breaks rule 10.
- **A repeating timer counts once,** as in `obs.every(5, lambda: bus.emit("mic.mute"))`.
- **A field that's changed in place is lost even to the handler that changes it.** After `e["key"] += 1`, the starting event is shown as `key=?` in spite of `--with key=2`, and contradicted handlers are listed. NOTES.md only says so of "the other handlers".
