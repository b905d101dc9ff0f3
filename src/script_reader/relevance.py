"""Tells which functions might lead to the bus, so that the rest needn't be followed far.

It goes by names alone, so it may include functions that never do.
"""
import ast
from collections import defaultdict

from .syntax import Import, last_name


class Relevance:
    def __init__(self, scopes, starts):
        """`starts` has the names and the scopes that may get to the bus by themselves."""
        self.dependents = defaultdict(set)  # By name or scope, those that it would make relevant.
        self.relevant = set()
        for scope in scopes:
            self.index(scope)
        for start in starts:
            self.add(start)

    def index(self, scope):
        for name in scope.imported_names:
            for value in scope.bindings[name]:
                if isinstance(value, Import) and value.member:
                    self.dependents[value.member].add(name)
        if scope.is_function:
            self.depend(scope, scope.node)
            self.dependents[scope].add(scope.parent.name if scope.is_special() else scope.name)
            if scope.is_thread_body():
                self.dependents[scope].add("start")
            if scope.name == "__init__":  # It may call an inherited one.
                self.dependents[scope.parent.name].add(scope)
            return

        for base in getattr(scope.node, "bases", []):
            self.depend(scope.name, base)
        for name, values in scope.bindings.items():
            for value in values:
                if isinstance(value, ast.expr):
                    self.depend(name, value)

    def depend(self, dependent, node):
        for name in filter(None, map(last_name, ast.walk(node))):
            self.dependents[name].add(dependent)

    def add(self, name):
        pending = [name]
        while pending:
            if (each := pending.pop()) not in self.relevant:
                self.relevant.add(each)
                pending += self.dependents[each]

    def __contains__(self, scope_or_name):
        return scope_or_name in self.relevant
