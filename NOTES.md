# Notes

## Rules that must always hold
The program falls short of some of these, in the ways that README.md lists under Limits.
1. A handler that could act on my event is never missing from its cascade.
2. A field that's shown as known has the value that my script would really give it. A handler whose condition contradicts the known contents is left out.
3. No handler runs more often than the report says, unless the report names a place that it couldn't read. Every separate route to a handler is counted.
4. The report names each announcement or subscription that it can't read, and each import, plugin, timer or thread of the kinds that README.md lists that may hide a handler or lower its count. A name that's built from fields is only reported if the cascade reaches it with a part unknown.
5. Every loop is cut and labeled, so the report always ends.
6. A loop that nothing can stop, and whose tests are all of the kinds that README.md lists, is reported as having no guard. The exception is one that tests a counter which was never known, or tests it against a value that isn't, as `e["n"] < e["last"]` may. That's `guarded`, since it could have stopped on any round.
7. A table gives the same counts, loop labels and unheard events as its rows written out with `if` and `elif`, also where I check the key first. So a lookup that can fail is a guard, and the report shows it.
8. Adding a script that nothing imports, and that neither announces nor subscribes, never changes the report just by its name.
9. My scripts are only read. They're never run or changed.

## Other rules
- All the scripts are taken to share one bus, which hands each handler just what was announced.
- A dictionary is read as keywords, so `emit("a", {"x": 1})` and `emit("a", x=1)` are alike, and a parameter that's named `x` is taken to be that field. If a handler could take the dictionary itself beside other parameters, a name that could come from either isn't known to it.
- The two sides of one `if` can't both be taken, so the larger side counts, and not their sum.
- A guard is a condition that could stop a loop on a later round. One that always holds for the loop's contents isn't a guard, and nor is one that can be passed on fields that some way round the loop never changes, as `if e["force"] or busy()` can. A filter that can't be read is a guard. A `raise` or an `assert` can be one, in the handler or in a helper that announces.
- Moving a value to another field doesn't change it. Nor does passing it through `lower()`, `upper()` or `strip()`, but a test for equality that the result can't pass is a guard, as in `if text != text.lower(): emit("chat", text.lower())`.
- A handler in a loop is reported as unbounded, even if the loop has a guard, unless the known contents show where the loop ends.
- A handler is left out only if all that it does is ruled out. One that logs before it tests the event still runs, though its ruled-out announcements don't. A call in a condition or a filter is only a test, unless it announces or changes the contents. `test and act()` and `act() if test else None` are read like an `if`.
- `lower()`, `upper()` and `strip()` only read if they're called on a field or on known text. On anything else they're calls like any other. So is one that's returned, or is a statement by itself. If one of the scripts' classes has a method of that name, a field that isn't known to be text may be such an object.
- The starting event may have fields besides those of `--with`. An announcement that's written out in full has no others, so `event.get("synced")` is then known to be None.
- A `--with` value is True, False, None (or true, false, null), a number, or else text. Quotes make it text, as in `--with "id='12'"`.
- A starting event that no script mentions, and that fits no pattern but a bare `*`, is refused, with the first place that can't be read, if there is one. So is any script that Python can't parse.
- An event with no subscriber is listed even if it's outside the cascade, and is marked so. A built name is only listed if it's reached.
- A file that's named twice is read once, and can be imported by either name. A link to a script outside the folder is refused.
- A member of a plain Enum is named as in `Scene.BRB`. `lower()` and the like aren't known of it.
- A module's or an object's True, False or None is a switch that may change, and not a constant. Nor is a list that's seen to be changed, under any name, or an attribute that `setattr` or a subclass may replace.
- An attribute that only `__init__` sets isn't known if it may be set more than once on one object: in a loop that may go round again, by two calls of a base's `__init__`, by a later call of `__init__`, or because `__new__` may return an earlier object. A later call on `self` counts for every object of that class, and one on an object whose class can't be told counts for every class.
- To a handler, nothing is known of a dictionary that belongs to a module or an object, unless it's a table. One that a handler stores there loses the keys that the scripts change under that name.
- A field that a handler changes in place isn't known to any handler of that event. Outside code is taken not to change the contents.
- A subscription counts each time that setup code reaches it, whatever conditions it's under, and unsubscribing is ignored. It counts once if nothing in the scripts calls that code. It also counts once, with a warning, if it's in a recursion or a loop whose items aren't written out, or if a handler makes it. Of several handlers in one call, the first counts, with a warning.
- An announcement in a recursion, or in a loop of unknown length, may be made any number of times. A `for` isn't a guard. `once`, an `except` and a decorator of the scripts' own that has an `if` around its call, or one that returns, can be.
- A decorator of the scripts' own is reported if its wrapper is found, and either announces or doesn't just pass its arguments on once. One from a library is taken to pass them on once.
- A `with` block is only taken to swallow an error if it uses `suppress`, or a manager of the scripts' own that could.
- A function, a class or a callable object that's passed to outside code, such as a timer, is taken to be called once, at a time when its variables may have changed. One for `map`, `filter` or a sort key may be called any number of times. The `start` of a direct subclass of Thread calls its `run`. An error in a callback, or in an `async` function that isn't awaited at once, doesn't end the handler.
- A function that's named like the bus's own, such as `trigger`, is followed as a helper if it names an event, or if it stands apart from a way to subscribe and announces in some other way than by passing its own parameters on once.
- A special method that announces, such as `__setattr__`, is reported and not followed, apart from those that make, call or manage an object. So is a generator that setup code makes.
- After 5,000 calls from one handler or module, the rest are read like a recursion, with a warning. A condition that's nested over 100 deep isn't known.
- A method of an unknown object may be any of the scripts' methods with that name, apart from one that's already running. That call is reported if the running method can announce, subscribe or do something unreadable, and the scripts may make several objects that have it. They may make several of a class if they call it more than once, in a loop, or in a handler, a callback or a function that may run twice. So may they if they pass the class on, store it, or copy one of its objects. An object of a subclass has a method if it keeps it or still calls it. If a handler runs a method and the scripts aren't seen to make any such object, there may be several.

### Imports
- A script is taken to be run from its own folder. One that has a relative import, or that's imported as part of a package, is run from above the package. If it may be run from two places that both have a script of some name, neither is guessed.
- A package comes before a script of its name. The folder that I map from may be a package of any name.
- If the name isn't there, the folders that the scripts put on `sys.path` come next, then those above the script, and then any other. One that's put first on `sys.path` may come before the script's own, so neither is guessed.
- A script that's only found in that way is taken for a library of its name if it has none of what's taken from it. So it is if it never leads to the bus and has a name of Python's own library, or lacks some of what's taken and isn't in a folder above.
- A name has the binding that's in force where it's used, and a handler sees a module's last. One under `if`, `try`, `with`, `match` or a loop may or may not have been made. A `*` import goes by `__all__`, and may give any name if that isn't written out.
- If a call could be of either of two scripts' functions and one uses the bus, neither is followed. That's reported in setup code too, and for a base class from either of two.
- If a script is used as a value, as in `backend = mac`, a call on any unknown object may be of its function of that name, and is reported if that uses the bus.

### Plugins
- A subclass's method that can't announce only makes a result or a dictionary unknown. It's no guard on what its base class's method announces.
- A call in setup code that can't be told may be of a class that's passed on, stored, decorated or found through its base. If it comes from a library or `getattr`, it may be of any class that the scripts don't otherwise make. What that class's constructor subscribes is reported, and is counted once if no such object is.
- So it is reported if the scripts never make some classes that a library could get hold of, and those share a constructor with each other or with a class that is made.
- A class that's given to outside code by its own decorator or hook isn't taken to be called there.

### Tables
- A table is a dictionary that's written out with constant keys, and that the scripts never change under any name. A lookup is read if its key is a constant or a field, perhaps through the text methods.
- `dict(a=1)` is written out too, but an empty dictionary, or one with `**`, is no table. Changes are traced by name, so a dictionary that only may be changed isn't one either.
- A row is a constant, one of the scripts' functions, a lambda or a tuple of those. True, False and None are constants there. Any other row, such as a list, a library's function or a tuple that holds one, is unknown. It's reported if a lookup could use it as a name or call it, whatever the cascade.
- A constant that isn't text, such as the None from `get`, is only reported as a name if the cascade reaches it.
- If a known key is missing, `TABLE[key]` ends there as `raise` would, and `get` gives its default.
- A test by `==`, or by `in` a list, checks a key as `in` a table does. The check itself may still be a guard.
- A row that a check rules out is only left out if its statement goes on to look the key up in a table that lacks it, and then what it announces first isn't counted either.
- The same key is the same field, unchanged, through the same text methods. `e.get("key")` is the same as `e["key"]` unless its default could pass the test. Two defaults that can't be read are taken to be equal.
- If the key isn't known, the rows are shown in the table's order with one note each, and a default comes last. One lookup takes one row, so the largest counts, however often the row is used. Separate lookups add up, as separate `if`s do, but one key picks the same row of every table that's used among its rows.
- Any test around a lookup keeps its own note, even `key in TABLE`. What only some rows get to says which, as in `if e['key'] in BUTTONS`, even if the lookup is inside an `if`, a loop or a helper that announces. A lookup that can't fail gives no such note. A later lookup's row only has that note beside its own if it's part of a `guarded` loop, and doesn't give the value of the same key.
- What's announced between two announcing uses of a row is shown for each row.
- After 40,000 combinations of rows for different keys in one handler, the inner lookups aren't read.
- Each row's event counts as announced at the announcing call, unless the key is a constant that picks another, or a test of the row keeps it from that call.

### Built names
- A built name is known if each part is known text, or a whole number in an f-string. A part with a format, `!r` or `!s` isn't known, and nor is a plain Enum's member in an f-string's field.
- A name with any other kind of part, such as a call, or with over 100 parts, is reported whatever the cascade.
- `"a" if test else "b"` is read like an `if` where it names an event.

### Worked-out fields
- A field may be text that's built as a name is, on the same terms and with the same limits, or whole numbers that are added and subtracted. `+=` and `-=` count too, and a sum may be part of an f-string. 3.0 is a whole number.
- A field is `?` if it's `a if test else b`, or has over 100 parts, a plain Enum's member as a part, or too large a result on the way.
- Text that's built from a field with `+` or an f-string isn't worked out inside a condition or a table's key.
- Of the fields that take too many values, those that are worked out from their own earlier values are given up on first, and those that add most to the tree. The rest stay known. Long texts reach the limit sooner.
- A lone `data=` or `payload=` that's worked out is known as that field, but there may be others.
- A key of a dictionary isn't known once a recursion, a generator or an `async` function that isn't awaited at once has changed it.
- A field that's worked out and isn't known counts as changed on each round of a loop, so a test of it is a guard. But a test of one that was given up on is only a guard beyond what was followed, and so is a test of a field that's passed on or worked out from it. A result that's too large or too long counts as given up on.
- A loop is `NO GUARD as far as followed` if any route to it, and any way round it, makes it so.

### Patterns
- A pattern has to fit the whole name, and its `*` may stand for nothing. No other character is special, and nor is `*` in an announced name.
- Each subscription that fits is a run of its own, in its place in the order. A `once` pattern runs once in all.
- A bare `*` is in the tree and the counts, but keeps nothing off "Unheard events". `**` is bare too.
