"""Tells what the scripts may change in place, under any of the names that a value can get.

It goes by names alone, so it errs toward treating a value as one that changes. A holder is a name
and a depth: ("screens", 0) is whatever is called that, and ("screens", 1) is any of its items. An
expression with no name, such as a list that's written out, goes by its node.
"""
import ast
from collections import defaultdict

from .syntax import MUTATORS, body_of, last_name, own_nodes

MAX_DEPTH = 2

# What may be done to a holder, besides a function's change to one key. None stands for any key.
ITEMS = ("items",)
ATTRIBUTES = ("attributes",)  # They're replaced by names that aren't written out.
COPIED = ("copied",)


def items_of(holders):
    return {(name, depth + 1) for name, depth in holders}


def passed_to(callee):
    return {(f"{callee}()", 0)}


def key_of(node):
    return node.value if isinstance(node, ast.Constant) and isinstance(node.value, str) else None


def attribute_set_by(node):
    match node:
        case ast.Attribute(_, name, ast.Store() | ast.Del()):
            return name
        case ast.Call(ast.Name("setattr"), [_, name, _]):
            return key_of(name)
    return None


def holders_of(scope, node):
    match node:
        case ast.Name("self" | "cls") if scope.takes_self():
            return {(scope.parent.name, 0)}
        case ast.Name(name) | ast.Attribute(_, name):
            return {(name, 0)}
        case ast.Subscript(owner, key) | ast.Call(
            ast.Attribute(owner, "get" | "pop" | "setdefault"), [key, *_]
        ):
            return items_of(holders_of(scope, owner)) | {(key_of(key) or node, 0)}
        case ast.Call(callee):
            return {(last_name(callee) or node, 0), (node, 0)}
        case ast.IfExp(_, yes, no):
            return holders_of(scope, yes) | holders_of(scope, no)
        case ast.BoolOp(_, operands):
            return set().union(*(holders_of(scope, each) for each in operands))
        case ast.NamedExpr(_, value) | ast.Await(value):
            return holders_of(scope, value)
        case ast.Starred(value):
            return items_of(holders_of(scope, value))
        case ast.Tuple() | ast.List() | ast.Set() | ast.Dict() | ast.BinOp():
            return {(node, 0)}
        case ast.ListComp() | ast.GeneratorExp() | ast.DictComp():
            return {(node, 0)}
    return set()


class Flows:
    def __init__(self, scopes, verbs):
        self.verbs = verbs
        self.sources = defaultdict(set)  # By holder, those whose values may be given to it.
        self.changes = defaultdict(set)  # By holder.
        for scope in scopes:
            self.scope = scope  # The one that's being indexed.
            if scope.is_function:
                self.index_function()
            for node in own_nodes(body_of(scope.node)):
                self.index_flow(node)
                self.index_change(node)
        self.spread()

    def holders(self, node):
        return holders_of(self.scope, node)

    def link(self, holders, sources):
        for holder in holders:
            self.sources[holder] |= sources

    def assign(self, target, sources):
        if isinstance(target, (ast.Tuple, ast.List)):
            for each in target.elts:
                self.assign(each, items_of(sources))
        else:
            self.link(self.holders(target), sources)

    def index_function(self):
        scope = self.scope
        callee = scope.parent.name if scope.name == "__init__" else scope.name
        for name in scope.parameter_names[scope.takes_self():]:
            is_rest = scope.node.args.vararg and scope.node.args.vararg.arg == name
            self.link({(name, 1 if is_rest else 0)}, passed_to(callee))
        for name, default in scope.parameters()[1].items():
            self.link({(name, 0)}, self.holders(default))
        for decorator in getattr(scope.node, "decorator_list", []):
            if last_name(getattr(decorator, "func", None)) in self.verbs.subscribe:
                self.subscribe(callee)

    def subscribe(self, handler):
        for verb in self.verbs.announce:
            self.link(passed_to(handler), passed_to(verb))

    def index_flow(self, node):
        match node:
            case ast.Assign(targets, value):
                for target in targets:
                    self.assign(target, self.holders(value))
            case ast.AnnAssign(target, _, value) | ast.NamedExpr(target, value):
                self.assign(target, self.holders(value))
            case ast.For(target, items) | ast.comprehension(target, items):
                self.assign(target, items_of(self.holders(items)))
            case ast.Return(value):
                self.link({(self.scope.name, 0)}, self.holders(value))
            case ast.alias(name, str(alias)):
                self.link({(alias, 0)}, {(name.rpartition(".")[2], 0)})
            case ast.Tuple(items) | ast.List(items) | ast.Set(items):
                for item in items:
                    self.link({(node, 1)}, self.holders(item))
            case ast.Dict(keys, values):
                for key, value in zip(keys, values):
                    self.link({(node, 1), (key_of(key) or value, 0)}, self.holders(value))
            case ast.keyword(str(name), value):
                self.link({(name, 0)}, self.holders(value))
            case ast.Call(callee, arguments):
                self.index_call(node, callee, arguments)

    def index_call(self, node, callee, arguments):
        for argument in arguments:
            self.link(passed_to(last_name(callee)), self.holders(argument))
            if last_name(callee) in self.verbs.subscribe:
                self.subscribe(last_name(argument) or "<lambda>")
        match callee:
            case ast.Attribute(owner, "values" | "items" as method):
                self.link({(node, 1 if method == "values" else 2)}, items_of(self.holders(owner)))
            case ast.Attribute(owner, method) if method in MUTATORS and arguments:
                self.link(items_of(self.holders(owner)), self.holders(arguments[-1]))

    def index_change(self, node):
        match node:
            case ast.Subscript(owner, key, ast.Store() | ast.Del()):
                self.note(owner, ITEMS)
                self.note_keys(owner, [key_of(key)])
            case ast.AugAssign(owner, operator):
                self.note(owner, ITEMS)
                self.note_keys(owner, [None] if isinstance(operator, ast.BitOr) else [])
            case ast.Attribute(owner, name, ast.Store() | ast.Del()):
                self.note_keys(owner, [name])
            case ast.Attribute(owner, method) if method in MUTATORS:
                self.note(owner, ITEMS)
            case ast.Call(ast.Attribute(owner, "pop" | "setdefault"), [key, *_]):
                self.note_keys(owner, [key_of(key)])
            case ast.Call(ast.Attribute(owner, "update"), [], keywords):
                self.note_keys(owner, [keyword.arg for keyword in keywords])
            case ast.Call(ast.Attribute(owner, "update" | "clear" | "popitem")):
                self.note_keys(owner, [None])
            case ast.Call(ast.Name("setattr"), [owner, name, _]) if key_of(name) is None:
                self.note(owner, ATTRIBUTES)
            case ast.Call(callee, [owner]) if last_name(callee) in ("copy", "deepcopy", "replace"):
                self.note(owner, COPIED)

    def note(self, owner, change):
        match owner:
            case ast.Attribute(inner, "__dict__") | ast.Call(ast.Name("vars"), [inner]):
                self.note(inner, ATTRIBUTES)
            case ast.Call(ast.Name("globals")):
                self.changes[self.scope.file, 0].add(ATTRIBUTES)
            case _:
                for holder in self.holders(owner):
                    self.changes[holder].add(change)

    def note_keys(self, owner, keys):
        if self.scope.is_function and keys:
            for holder in self.holders(owner):
                self.changes[holder].update(keys)

    def spread(self):
        """What's changed under one name has changed under those that it came from."""
        pending = list(self.changes)
        while pending:
            holder = pending.pop()
            for found in self.sources_of(*holder):
                if not self.changes[holder] <= self.changes[found]:
                    self.changes[found] |= self.changes[holder]
                    pending.append(found)

    def sources_of(self, name, depth):
        for outer in range(depth + 1):
            for source, inner in self.sources.get((name, outer), ()):
                if inner + depth - outer <= MAX_DEPTH:
                    yield source, inner + depth - outer

    def origins_of(self, holders):
        """Returns these holders, and all whose values may get to them."""
        found, pending = set(holders), list(holders)
        while pending:
            more = set(self.sources_of(*pending.pop())) - found
            found |= more
            pending += more
        return found

    def may_change_items(self, name, depth):
        return ITEMS in self.changes.get((name, depth), ())

    def may_replace_attributes(self, name):
        return ATTRIBUTES in self.changes.get((name, 0), ())

    def may_copy(self, name):
        return COPIED in self.changes.get((name, 0), ())

    def changed_keys(self, holders):
        changes = set().union(*(self.changes.get(holder, ()) for holder in holders))
        return changes - {ITEMS, ATTRIBUTES, COPIED}
