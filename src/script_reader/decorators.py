"""Reads what a function's decorators do to it.

A wrapper isn't followed, since its `*args` would hide the contents from the function. So it has to
pass its arguments on just once, or else it's reported.
"""
import ast
from dataclasses import dataclass, replace

from stet import Place, Warning

from . import bus, calls, conditions, doubts, expressions
from .scopes import Scope
from .symbols import Function, Instance, options_of
from .syntax import LOOPS, MUTATORS, last_name, source_of


@dataclass(frozen=True, order=True)
class Wrapper:
    layer: int  # How many of the function's decorators are inside it.
    source: str
    place: Place
    is_guard: bool
    is_doubtful: bool


def apply(trace, node, defined):
    for layer, decorator in enumerate(reversed(node.decorator_list)):
        symbol = expressions.evaluate(trace, decorator)
        if is_own(symbol):
            wrapped = replace(defined, layers=layer)
            result = calls.call(trace, decorator, symbol, calls.Arguments([wrapped]))
            if result != wrapped:
                note_wrapper(trace, decorator, symbol, result, wrapped)


def is_own(decorator):
    kinds = bus.Subscriber, Function, Scope, Instance
    return any(isinstance(each, kinds) for each in options_of(decorator))


def note_wrapper(trace, decorator, function, wrapper, wrapped):
    is_guard, is_doubtful = False, True
    if isinstance(function, Function) and isinstance(wrapper, Function):
        nodes = [each for top in wrapper.scope.statements() for each in ast.walk(top)]
        call = only_call(nodes, function.scope.parameter_names[len(function.bound):][:1])
        is_guard = any(can_skip(each, call) for each in nodes)
        is_doubtful = call is None or not passes_arguments_on(wrapper.scope, nodes, call)
        if wrapper.scope in trace.program.relevance:
            trace.warn(decorator, doubts.DECORATOR_ANNOUNCES)
            is_doubtful = False  # One warning is enough.
    source, place = source_of(decorator), trace.place(decorator)
    found = Wrapper(wrapped.layers, source, place, is_guard, is_doubtful)
    trace.program.lessons.wrappers[wrapped.scope].add(found)


def only_call(nodes, names):
    """Returns the call of the wrapped function, if it has no other use and isn't in a loop."""
    owners = {each.value for each in nodes if isinstance(each, ast.Attribute)}
    uses = [each for each in nodes if getattr(each, "id", None) in names and each not in owners]
    found = [each for each in nodes if isinstance(each, ast.Call) and each.func in uses]
    loops = [each for each in nodes if isinstance(each, LOOPS) or hasattr(each, "generators")]
    if len(uses) == len(found) == 1 and not any(found[0] in ast.walk(loop) for loop in loops):
        return found[0]
    return None


def can_skip(node, call):
    return isinstance(node, (ast.If, ast.IfExp, ast.BoolOp)) and any(
        each is call or isinstance(each, (ast.Return, ast.Raise)) for each in ast.walk(node)
    )


def passes_arguments_on(scope, nodes, call):
    args = scope.node.args
    expected = scope.parameters()[0]
    expected += [f"*{args.vararg.arg}"] if args.vararg else []
    expected += [f"{each.arg}={each.arg}" for each in args.kwonlyargs]
    expected += [f"**{args.kwarg.arg}"] if args.kwarg else []
    changed = set(scope.rebound)
    for node in nodes:
        is_store = isinstance(getattr(node, "ctx", None), (ast.Store, ast.Del))
        if isinstance(node, (ast.Attribute, ast.Subscript)):
            if is_store or last_name(node) in MUTATORS:
                changed.update(map(last_name, ast.walk(node.value)))
    is_same = list(map(source_of, call.args + call.keywords)) == expected
    return is_same and changed.isdisjoint(set(scope.parameter_names) - {"self"})


def wrappers_of(program, function):
    found = sorted(program.lessons.wrappers[function.scope])
    return [each for each in found if function.layers is None or each.layer < function.layers]


def write_guards(trace, function):
    """Returns the exits for where a wrapper doesn't call the function."""
    refusals = []
    for wrapper in wrappers_of(trace.program, function):
        if wrapper.is_guard:
            refusals += trace.branch(conditions.OPAQUE, f"@{wrapper.source} lets it run")
    return refusals


def warn_of_wrappers(trace, function):
    for wrapper in wrappers_of(trace.program, function):
        if wrapper.is_doubtful:
            trace.warnings.add(Warning(wrapper.place, doubts.HOW_DECORATOR_CALLS))
