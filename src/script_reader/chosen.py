"""Tells whether a function is chosen as the script runs, as from a table of actions.

Such a function can't be followed and may use the bus, so a handler's call of it is reported.
"""
import ast
import builtins

from stet import Condition, Field

from . import contents, names
from .building import BUILT
from .scopes import Scope
from .symbols import UNKNOWN, Function, Instance, Named, Unsure
from .syntax import last_name


def is_chosen(trace, node, owner, callee):
    """The node is the callee's expression. If that's an attribute, it's one of `owner`."""
    if isinstance(callee, Unsure):
        return any(is_chosen(trace, node, owner, each) for each in callee.options)
    program, index = trace.program, trace.index
    is_own = isinstance(callee, Named) and not callee.is_outside
    name = callee.name if is_own else last_name(node)
    if isinstance(callee, (Field, Condition, *BUILT, contents.Dictionary, contents.Maybe)):
        return True
    if isinstance(callee, Function) and isinstance(node, ast.Attribute):
        is_settled = isinstance(owner, Instance) and name in owner.attributes
        return name in program.callback_names and not is_settled and not index.is_verb(name)
    if callee is not UNKNOWN and not is_own or index.is_verb(name):
        return False
    if callee is UNKNOWN and not isinstance(node, ast.Attribute):
        if name is None or trace.frame.scope.is_variable(name):
            return True
    if isinstance(node, ast.Name) or isinstance(owner, Scope):
        is_explained = name in index.methods if is_own else hasattr(builtins, name)
        is_stored = is_own and name in index.stored_names
        return (name in program.relevance or is_stored) and not is_explained
    return name in program.callback_names


def is_chosen_for_a_timer(trace, node, function):
    """As for a direct call, except that a library's function isn't, and a module's variable may be.

    The node is None if the function comes from a `**x`.
    """
    program, name = trace.program, last_name(node)
    if is_outside(function):
        return may_be_set_to_a_helper(program, function.name, function)
    if node is None and isinstance(function, Named):
        return function.name in trace.index.stored_names
    if is_from_a_library(trace, node):
        return False
    owner = names.peek(trace, node.value) if isinstance(node, ast.Attribute) else UNKNOWN
    if is_chosen(trace, node, owner, function):
        return True
    is_global = isinstance(node, ast.Name) and not trace.frame.scope.is_variable(name)
    is_global |= isinstance(owner, Scope)
    return is_global and may_be_set_to_a_helper(program, name, function)


def may_be_set_to_a_helper(program, name, function):
    """A module's variable may be set from a dictionary that the scripts fill, or from outside."""
    if function not in (UNKNOWN, Named(name)) and not program.index.attribute_stores[name]:
        return False
    origins = {each for each, _ in program.index.flows.origins_of({(name, 0)})} - {name}
    return any(each in ("getattr", "globals") or each in program.relevance for each in origins)


def is_outside(symbol):
    return isinstance(symbol, Named) and symbol.is_outside


def is_from_a_library(trace, node):
    """Whether all that may be chosen is a library's, and none of it the bus's."""
    index = trace.index
    match node:
        case ast.IfExp(_, yes, no):
            return is_from_a_library(trace, yes) and is_from_a_library(trace, no)
        case ast.Call(ast.Name("getattr"), [owner, _]):
            uses = [use for verb in index.verbs.announce for _, use in index.uses.get(verb, [])]
            buses = {last_name(use.value) for use in uses if isinstance(use, ast.Attribute)}
            return is_from_a_library(trace, owner) and last_name(owner) not in buses
    if not is_outside(symbol := names.peek(trace, node)) or index.is_verb(symbol.name):
        return False
    return not may_be_set_to_a_helper(trace.program, symbol.name, symbol)
