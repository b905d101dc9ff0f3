"""Finds the calls that give a function to a timer or a thread. It goes by their names."""
import ast
import re
from dataclasses import dataclass, replace

from .flows import holders_of
from .syntax import last_name


@dataclass(frozen=True)
class Slot:
    """Where a call takes its function."""

    position: int
    keyword: str | None = None
    needs_a_pool: bool = False  # Its name is too common to mean a thread on any other object.

    def argument_of(self, call):
        """Returns None if it's missing, or may be in a `*x` or a `**x`."""
        leading = call.args[:self.position + 1]
        if len(leading) > self.position and not any(isinstance(x, ast.Starred) for x in leading):
            return leading[-1]
        return next((x.value for x in call.keywords if x.arg and x.arg == self.keyword), None)


SLOTS = {
    "Timer": Slot(1, "function"),
    "Thread": Slot(1, "target"),
    "Process": Slot(1, "target"),
    "start_new_thread": Slot(0),
    "to_thread": Slot(0),
    "run_in_executor": Slot(1, "func"),
    "call_later": Slot(1, "callback"),
    "call_at": Slot(1, "callback"),
    "call_soon": Slot(0, "callback"),
    "call_soon_threadsafe": Slot(0, "callback"),
    "enter": Slot(2, "action"),
    "enterabs": Slot(2, "action"),
    "after": Slot(1, "func"),
    "after_idle": Slot(0, "func"),
    "singleShot": Slot(1),
    "timer_add": Slot(0),
    "submit": Slot(0, needs_a_pool=True),
    "map": Slot(0, "func", needs_a_pool=True),
    "apply_async": Slot(0, "func", needs_a_pool=True),
}
POOL = re.compile(r".*(executor|pool)", re.IGNORECASE)


def find(index):
    """Returns each such call's scope and slot. A `partial` that's given to one takes its place."""
    slots, found = slots_by_name(index), {}
    uses = [(*use, slot) for name, slot in slots.items() for use in index.uses.get(name, [])]
    for scope, callee, slot in [*uses, *inherited_inits(index, slots)]:
        call = index.calls.get(callee)
        if call and (not slot.needs_a_pool or is_on_a_pool(index, scope, callee)):
            while last_name(getattr(slot.argument_of(call), "func", None)) == "partial":
                call, slot = slot.argument_of(call), Slot(0)
            found[call] = scope, slot
    return found


def slots_by_name(index):
    """Adds the names that the scripts give to timers and threads, and to their subclasses."""
    others = {name: [*aliases] for name, aliases in index.aliases.items()}
    for scope in index.scopes.values():
        for base in scope.bases() if scope.is_class else []:
            others.setdefault(last_name(base), []).append(scope.name)
        for name, values in scope.bindings.items():
            for value in (each for each in values if last_name(each) in SLOTS):
                others.setdefault(last_name(value), []).append(name)

    slots, pending = dict(SLOTS), [name for name, slot in SLOTS.items() if not slot.needs_a_pool]
    for name in pending:
        more = [each for each in others.get(name, []) if each not in slots]
        slots |= dict.fromkeys(more, slots[name])
        pending += more
    return slots


def inherited_inits(index, slots):
    """Yields each `super().__init__` or the like in a subclass of a timer or a thread."""
    for scope, callee in index.uses.get("__init__", []):
        if scope.is_method() and scope.parent.name in slots and callee in index.calls:
            slot = slots[scope.parent.name]
            if not isinstance(getattr(callee, "value", None), ast.Call):  # It's given `self`.
                slot = replace(slot, position=slot.position + 1)
            has_own_run = slot.keyword == "target" and "run" in scope.parent.bindings
            if slot.argument_of(index.calls[callee]) or not has_own_run:
                yield scope, callee, slot


def is_on_a_pool(index, scope, callee):
    if not isinstance(callee, ast.Attribute):
        return False
    origins = index.handoffs.origins_of(holders_of(scope, callee.value))
    names = [name for name, depth in origins if isinstance(name, str) and depth == 0]
    return any(map(POOL.fullmatch, names))
