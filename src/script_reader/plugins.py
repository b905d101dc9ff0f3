"""Finds the objects that the scripts make without naming their class, as a loop over plugins does.

The hooks that run as a class is defined are followed. Any other such object is left until all else
has been read, and then the subscriptions that it may make are reported.
"""
import ast
import builtins
from collections import defaultdict
from dataclasses import dataclass, replace

from . import calls, census, contents, decorators, expressions, inits, names
from .flows import holders_of
from .handoffs import ANY_NAME, HANDED_BACK, HANDED_ON, within
from .symbols import UNKNOWN, Function, Named
from .syntax import last_name

# These decorators, bases and metaclasses do nothing with a class that could make an object of it.
INERT = {
    "dataclass", "define", "frozen", "final", "total_ordering", "runtime_checkable",
    "object", "ABC", "ABCMeta", "Generic", "Protocol",
}


@dataclass(frozen=True)
class Untold:
    """A call in setup code of something that can't be told, and so may be a class."""

    scope: object
    callee: ast.expr
    is_in_a_loop: bool = False


def run_hooks(trace, node):
    """Gives a class that has just been defined to its bases, its metaclass and its decorators."""
    program, kind = trace.program, trace.index.scopes[node]
    hooks = [names.member(program, names.lineage(program, kind)[1:], "__init_subclass__", None)]
    for scope, metaclass in metaclasses_of(program, kind)[:1]:
        for each in names.classes_among(names.named_by(program, scope.parent, metaclass)):
            hooks.append(names.member(program, names.lineage(program, each), "__init__", None))

    outer, trace.plugins.defining = trace.plugins.defining, kind
    try:
        for hook in hooks:
            if isinstance(hook, Function):
                arguments = calls.Arguments(spreads=[UNKNOWN])
                calls.call(trace, node, replace(hook, bound=(kind,)), arguments)
        for decorator in reversed(node.decorator_list):
            if decorators.is_own(symbol := expressions.evaluate(trace, decorator)):
                calls.call(trace, decorator, symbol, calls.Arguments([kind]))
    finally:
        trace.plugins.defining = outer


def metaclasses_of(program, kind):
    return [
        (scope, keyword.value)
        for scope in names.lineage(program, kind)
        for keyword in scope.node.keywords
        if keyword.arg == "metaclass" and last_name(keyword.value) not in INERT
    ]


def note_call(trace, node, callee):
    if isinstance(callee, Named) and callee.is_outside:
        return
    if callee is UNKNOWN or isinstance(callee, (Named, contents.Maybe)):
        if may_name_a_class(trace, node.func):
            trace.plugins.untold.append(Untold(trace.frame.scope, node.func))


def note_loop(trace, before):
    """Marks the untold calls since the checkpoint as ones that may be made again and again."""
    untold = trace.plugins.untold
    untold[before.untold:] = [replace(each, is_in_a_loop=True) for each in untold[before.untold:]]


def may_name_a_class(trace, node):
    match node:
        case ast.Name(name):  # A function that the scripts don't call is given none of theirs.
            holder = trace.frame.scope.holder_of(name)
            is_uncalled = holder is trace.root or holder not in trace.visited
            is_given = name in holder.parameter_names and is_uncalled
            return not is_given and (name in holder.bindings or not hasattr(builtins, name))
        case ast.Attribute(_, name):
            program = trace.program
            return name in program.callback_names or name in program.index.class_names
    return True


def constructors(program):
    """Returns each constructor that might subscribe, with the classes that have it."""
    kinds = defaultdict(list)
    for kind in (each for each in program.index.scopes.values() if each.is_class):
        for name in inits.CONSTRUCTORS:
            for method in inits.methods_in(program, names.lineage(program, kind), name):
                if method in program.relevance and method in program.subscribers:
                    kinds[method].append(kind)
    return kinds


class Makers:
    """Goes by the names that a value can pass through, so it errs toward "may"."""

    def __init__(self, program, made):
        self.program, self.index, self.made = program, program.index, made
        self.origins, self.passed_around = {}, {}  # Caches.

        # The names of the classes whose subclasses are looked for.
        uses = self.index.uses.get("__subclasses__", [])
        self.searched = {last_name(node.value) for _, node in uses if hasattr(node, "value")}
        for _, node in self.index.uses.get("issubclass", []):
            bases = getattr(self.index.calls.get(node), "args", [])[1:]
            self.searched.update(map(last_name, bases))

    def origins_of(self, holders):
        key = frozenset(holders)
        if key not in self.origins:
            found = self.index.handoffs.origins_of(holders)
            self.origins[key] = found, {name for name, _ in found}
        return self.origins[key]

    def may_make(self, call, kind):
        holders, words = self.origins_of(holders_of(call.scope, call.callee))
        if (kind.name, 0) in holders:
            if last_name(call.callee) == kind.name or self.is_passed_around(kind):
                return True
        is_from_outside = ANY_NAME in words or not holders.isdisjoint(HANDED_BACK)
        if self.is_registered(kind):
            is_handed_on = not holders.isdisjoint(HANDED_ON)
            return is_from_outside or is_handed_on or not words.isdisjoint(self.index.class_names)
        if not self.is_leaf(kind) or "__subclasses__" in words:
            return False
        return "globals" in words or is_from_outside and kind not in self.made

    def may_be_made_outside(self, kind):
        if kind in self.made or not (self.is_leaf(kind) or has_an_active_decorator(kind)):
            return False
        classes = names.lineage(self.program, kind)
        if self.is_registered(kind) or base_names(classes) - self.index.class_names:
            return True
        holders, _ = self.origins_of(within(HANDED_ON))
        return any((x.name, 0) in holders and self.is_passed_around(x) for x in classes)

    def is_leaf(self, kind):
        return len(names.heirs(self.program, kind)) == 1

    def is_passed_around(self, kind):
        """Whether the scripts use a class for more than calling it or mentioning it."""
        if kind not in self.passed_around:
            nodes = {node for _, node in census.uses_of(self.program, kind)}
            uses = nodes - self.index.mere_mentions
            self.passed_around[kind] = any(each not in self.index.calls for each in uses)
        return self.passed_around[kind]

    def is_registered(self, kind):
        """Whether other code can get hold of the class without naming it."""
        program, classes = self.program, names.lineage(self.program, kind)
        bases = base_names(classes) | {each.name for each in classes[1:]}
        return bool(
            has_an_active_decorator(kind)
            or metaclasses_of(program, kind)
            or any("__init_subclass__" in each.bindings for each in classes[1:])
            or bases & self.searched
            or bases and self.searched - self.index.base_names - self.index.class_names
        )


def base_names(classes):
    return {last_name(base) for each in classes for base in each.bases()} - INERT


def has_an_active_decorator(kind):
    """Whether one of a class's decorators could make an object of it."""
    return any(last_name(getattr(x, "func", x)) not in INERT for x in kind.node.decorator_list)
