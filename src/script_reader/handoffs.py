"""Follows a table further than flows.py does, since one that's wrongly trusted hides a storm.

A call whose function can't be told from its name may hand its arguments to any function that's
used as a value. It may return them, or what such a function returns.
"""
import ast
import builtins

from .flows import ITEMS, MAX_DEPTH, Flows, items_of, key_of, passed_to
from .syntax import MUTATORS, last_name

HANDED_ON = {("<handed on>", 0)}
HANDED_BACK = {("<handed back>", 0)}
ANY_NAME = "<any name>"  # What `getattr(x, name)` or `globals()[name]` may stand for.

# These pass on nothing but their arguments' items, in a new collection.
COPIERS = {*dir(builtins), "copy", "deepcopy"} - {"getattr", "setattr", "next", "min", "max"}
COPIERS |= {"join", "dump", "dumps", "pprint", "pformat", "debug", "info", "warning", "error"}
CHANGERS = {"__setitem__", "__delitem__", "__ior__", "setitem", "delitem", "ior"}


def within(holders):
    return {(name, depth + more) for name, depth in holders for more in range(MAX_DEPTH + 1)}


class Handoffs(Flows):
    def __init__(self, index):
        self.index = index
        scopes = index.scopes.values()

        # The names whose calls flows.py follows.
        self.callees = {each.name for each in scopes if each.is_function and not each.is_special()}
        self.callees |= {each.parent.name for each in index.methods.get("__init__", [])}
        self.callees -= set(index.verbs.announce)

        calls = index.calls.items()
        subscribing = [call for name, call in calls if last_name(name) in index.verbs.subscribe]
        self.followed = {*index.calls, *(each for call in subscribing for each in call.args)}
        super().__init__(scopes, index.verbs)

    def may_change(self, node):
        return self.may_change_items(node, 0) or self.may_change_items(ANY_NAME, 0)

    def note_keys(self, owner, keys):
        """Any change spoils a table, and spreading each key this widely would be slow."""

    def link_loosely(self, holders, sources):
        """Any part of each holder may be any part of a source."""
        self.link(within(holders), within(sources))

    def index_function(self):
        super().index_function()
        scope = self.scope
        if scope.name == "<lambda>":
            self.link({(scope.name, 0)}, self.holders(scope.node.body))
        if self.may_be_called_by_another_name(scope):
            parameters = scope.parameter_names[scope.takes_self():]
            self.link_loosely({(name, 0) for name in parameters}, HANDED_ON)
            self.link(HANDED_BACK, within({(scope.name, 0)}))

    def may_be_called_by_another_name(self, scope):
        if scope.name == "<lambda>":
            return scope.node not in self.followed or scope.node in self.index.calls
        wrappers = [last_name(getattr(each, "func", each)) for each in scope.node.decorator_list]
        return (
            scope.is_special()
            or scope.name in self.index.aliases
            or not set(wrappers) <= {*self.verbs.subscribe, "staticmethod", "classmethod"}
            or any(node not in self.followed for _, node in self.index.uses.get(scope.name, []))
        )

    def index_flow(self, node):
        super().index_flow(node)
        match node:
            case ast.AnnAssign(ast.Name(name)) if self.scope.is_class:  # As in a dataclass.
                self.link_loosely({(name, 0)}, HANDED_ON)
            case ast.Yield(value) | ast.YieldFrom(value):
                self.link_loosely({(self.scope.name, 0)}, self.holders(value))
            case ast.withitem(manager, target):
                sources = self.holders(manager) | {("__enter__", 0), ("__aenter__", 0)}
                self.link_loosely(self.holders(target), sources)
            case ast.Match(subject, cases):
                parts = [each for case in cases for each in ast.walk(case.pattern)]
                names = {(each.name, 0) for each in parts if getattr(each, "name", None)}
                self.link_loosely(names, self.holders(subject))
            case ast.ListComp(item) | ast.GeneratorExp(item) | ast.DictComp(_, item):
                self.link({(node, 1)}, self.holders(item))
            case ast.BinOp(left, _, right):
                self.link({(node, 1)}, items_of(self.holders(left) | self.holders(right)))
            case ast.AugAssign(target, _, value):
                self.link(items_of(self.holders(target)), items_of(self.holders(value)))
            case ast.Dict(keys, values):
                for value in (value for key, value in zip(keys, values) if key is None):
                    self.link({(node, 1)}, items_of(self.holders(value)))
            case ast.Attribute(_, "__dict__"):
                self.link({("__dict__", 1)}, {(ANY_NAME, 0)})

    def index_call(self, node, callee, arguments):
        super().index_call(node, callee, arguments)
        name = last_name(callee)
        given = set().union(*map(self.holders, arguments))
        by_keyword = set().union(*(self.holders(each.value) for each in node.keywords))
        self.link(items_of(passed_to(name)), by_keyword)
        match name, arguments:
            case "getattr", [_, attribute, *_]:
                self.link({(node, 0)}, {(key_of(attribute) or ANY_NAME, 0)})
            case "setattr", [_, attribute, value]:
                self.link({(key_of(attribute) or ANY_NAME, 0)}, self.holders(value))
            case "get" | "pop" | "setdefault", [key, default]:
                return self.link({(key_of(key) or node, 0)}, self.holders(default))
            case "globals" | "locals" | "vars", _:
                self.link({(node, 1)}, {(ANY_NAME, 0)})
        if name in self.callees:
            return
        passed = (items_of(given) if name in COPIERS else given) | by_keyword
        owned = items_of(self.holders(callee.value)) if isinstance(callee, ast.Attribute) else set()
        self.link(HANDED_ON, within(passed))
        self.link_loosely({(node, 1 if name in COPIERS else 0)}, passed | owned | HANDED_BACK)

    def index_change(self, node):
        super().index_change(node)
        match node:
            case ast.Attribute(owner, method) if method in CHANGERS:
                self.note(owner, ITEMS)
            case ast.Call(callee, [first, *_]) if is_unbound_change(callee):
                self.note(first, ITEMS)


def is_unbound_change(callee):
    """As in `dict.update(table, more)` or `operator.setitem(table, key, row)`."""
    match callee:
        case ast.Attribute(ast.Name("dict"), method):
            return method in MUTATORS or method in CHANGERS
    return last_name(callee) in ("setitem", "delitem", "ior")
