"""Tells which functions might lead to the bus, so that the rest needn't be followed far.

It goes by names alone, so it may include functions that never do.
"""
import ast
from collections import defaultdict

from .syntax import DEFINITIONS, Import, last_name


class Relevance:
    def __init__(self, scopes, starts):
        """`starts` has the names and the scopes that may get to the bus by themselves."""
        self.dependents = defaultdict(set)  # By name or scope, those that it would make relevant.
        self.relevant = set()
        for scope in scopes:
            self.index(scope)
        for start in starts:
            self.add(start)

    def index(self, scope):
        for name in scope.imported_names:
            for value in scope.bindings[name]:
                if isinstance(value, Import) and value.member:
                    self.dependents[value.member].add(name)
        if scope.is_function:
            self.depend(scope, scope.node)
            self.dependents[scope].add(scope.parent.name if scope.is_special() else scope.name)
            if scope.is_thread_body():
                self.dependents[scope].add("start")
            if scope.name == "__init__":  # It may call an inherited one.
                self.dependents[scope.parent.name].add(scope)
            return

        for base in getattr(scope.node, "bases", []):
            self.depend(scope.name, base)
        for name, values in scope.bindings.items():
            for value in values:
                if isinstance(value, ast.expr):
                    self.depend(name, value)

    def depend(self, dependent, node):
        for name in filter(None, map(last_name, ast.walk(node))):
            self.dependents[name].add(dependent)

    def add(self, name):
        pending = [name]
        while pending:
            if (each := pending.pop()) not in self.relevant:
                self.relevant.add(each)
                pending += self.dependents[each]

    def __contains__(self, scope_or_name):
        return scope_or_name in self.relevant


def callback_names(index, timers):
    """Returns the attributes that hold some function, as in `self.on_press = action`."""
    timed = [slot.argument_of(call) for call, (_, slot) in timers.items()]
    called = index.called_attributes | {x.attr for x in timed if isinstance(x, ast.Attribute)}
    return called & index.stored_names


def to_the_bus(index, timers, callbacks):
    """A function that calls a value is relevant too, since that value may be any function."""
    scopes, verbs = index.scopes.values(), index.verbs
    dispatchers = [scope for scope in scopes if calls_a_value(scope)]
    for call, (scope, slot) in timers.items():
        while scope.is_function and may_be_given(scope, slot.argument_of(call)):
            dispatchers.append(scope)
            scope = scope.parent
    return Relevance(scopes, [*verbs.announce, *verbs.subscribe, *callbacks, *dispatchers])


def calls_a_value(scope):
    """Whether a function calls something that it has been given, or has looked up."""
    for node in ast.walk(scope.node) if scope.is_function else []:
        match node:
            case ast.Call(ast.Attribute()):
                pass
            case ast.Call(ast.Name("cls") as callee) if scope.class_of_self(callee):
                pass
            case ast.Call(ast.Name(name)):
                if name in scope.bindings or name in scope.holder_of(name).shared_names:
                    return True
            case ast.Call():
                return True
    return False


def may_be_given(scope, function):
    """Whether a timer's function may be something that the scope has been given, or looked up."""
    if isinstance(function, ast.Name):
        values = scope.holder_of(function.id).bindings.get(function.id, [])
        is_fixed = all(isinstance(each, (Import, *DEFINITIONS)) for each in values)
        return not is_fixed or scope.is_variable(function.id)
    return not isinstance(function, (ast.Attribute, ast.Lambda))
