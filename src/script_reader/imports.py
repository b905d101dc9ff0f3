"""Tells which of a name's bindings may be in force, where an import is one of them."""
import ast
from copy import copy
from dataclasses import dataclass, replace

from .symbols import options_of
from .syntax import DEFINITIONS, LOOPS, Import, bindings_in, body_of, end_of, start_of

BLOCKS = ("body", "handlers", "cases", "orelse", "finalbody")
END = (float("inf"), 0)  # The position after a scope's last statement.
NEVER = (0, 0)
ANY_TIME = object()  # Stands for the position of a function whose closure may run at any of them.


@dataclass(frozen=True)
class Binding:
    name: str
    value: object  # Its expression, definition or Import, if it has one.
    at: tuple
    may_hold_from: tuple  # In a loop, that's the loop's start.
    is_sure_until: tuple  # Beyond its own block, there's no telling whether it has been made.


class Cache:
    def __init__(self):
        self.timelines = {}  # By scope.
        self.bindings = {}  # By scope and name, with what star imports may give.


def timeline_of(scope):
    by_name = {}
    for each in bindings_among(body_of(scope.node), END):
        by_name.setdefault(each.name, []).append(each)
    return by_name


def bindings_among(block, block_end, loop_start=None):
    for node in block:
        inner = [name for name in BLOCKS if isinstance(getattr(node, name, None), list)]
        if not inner or isinstance(node, DEFINITIONS):
            for name, value in bindings_in([node]):
                yield Binding(name, value, end_of(node), loop_start or end_of(node), block_end)
            continue

        head, start = copy(node), start_of(getattr(node, "pattern", node))
        vars(head).update(dict.fromkeys(inner, []))
        around = loop_start or (start if isinstance(node, LOOPS) else None)
        for name, value in bindings_in([head]):
            yield Binding(name, value, start, around or start, NEVER)
        for part in filter(None, (getattr(node, name) for name in inner)):
            last = part[-1].body[-1] if isinstance(part[-1], ast.match_case) else part[-1]
            yield from bindings_among(part, end_of(last), around)


def in_force(program, scope, name, at):
    """Returns the values that the name may have at a position, or none if it's never imported."""
    if name not in scope.imported_names and "*" not in scope.bindings:
        return []
    cache = program.caches[Cache].bindings
    if (scope, name) not in cache:
        cache[scope, name] = bindings_of(program, scope, name, {})
    bindings = cache[scope, name]
    if not any(isinstance(each.value, Import) for each in bindings):
        return []
    if at is not ANY_TIME:
        earlier = [each for each in bindings if each.may_hold_from <= at]
        last = max((x.at for x in earlier if x.at <= at <= x.is_sure_until), default=NEVER)
        bindings = [each for each in earlier if each.at >= last] or bindings
    return list(dict.fromkeys(each.value for each in bindings))


def bindings_of(program, scope, name, answers):
    """Includes each star import that may give the name. `answers` has what each module exports."""
    answers[scope] = False, False  # This ends a circle of imports.
    timelines = program.caches[Cache].timelines
    if scope not in timelines:
        timelines[scope] = timeline_of(scope)
    found = [*timelines[scope].get(name, [])]
    for star in timelines[scope].get("*", []):
        modules = options_of(program.finder.find(scope.file, star.value))
        for module in modules:
            if module not in answers:
                answers[module] = exports(program, module, name, answers)
        may, must = zip(*map(answers.get, modules))
        if any(may):
            found.append(star if all(must) else replace(star, is_sure_until=NEVER))
    return found


def exports(program, module, name, answers):
    """Returns whether a star import of the module may give the name, and whether it must."""
    if module not in program.index.modules:
        return False, False
    listed = listed_names(program, module)
    if listed is not None:
        return name in listed, name in listed
    is_open = "__all__" in module.bindings
    if name.startswith("_") and not is_open:
        return False, False
    bindings = bindings_of(program, module, name, answers)
    may = bool(bindings or program.finder.loaded_in(module, name))
    return may, not is_open and any(each.is_sure_until == END for each in bindings)


def listed_names(program, module):
    """Returns the names in `__all__`, if it's written out and never changed."""
    is_used = any(scope.file == module.file for scope, _ in program.index.uses.get("__all__", []))
    match module.bindings.get("__all__"):
        case [ast.List(items) | ast.Tuple(items)] if not is_used:
            if all(isinstance(each, ast.Constant) for each in items):
                return {each.value for each in items}
    return None
