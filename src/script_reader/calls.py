"""Reads a call."""
import ast
from dataclasses import dataclass, field

from . import bus, conditions, contents, expressions
from .program import last_name
from .symbols import UNKNOWN, Known, Named, Range


@dataclass
class Arguments:
    positional: list = field(default_factory=list)
    keywords: dict = field(default_factory=dict)
    spreads: list = field(default_factory=list)  # Each `**x`, and UNKNOWN for a `*x`.


def evaluate_call(trace, node):
    if isinstance(node.func, ast.Attribute):
        owner = expressions.evaluate(trace, node.func.value)
        callee = expressions.attribute(trace, owner, node.func.attr)
    else:
        owner, callee = UNKNOWN, expressions.evaluate(trace, node.func)

    arguments = evaluate_arguments(trace, node)
    if isinstance(owner, contents.Dictionary):
        if hasattr(dict, node.func.attr):
            return contents.call_method(trace, owner, node.func.attr, arguments)
        callee = UNKNOWN
    if last_name(node.func) in conditions.AFFIX_TESTS and len(arguments.positional) == 1:
        comparison = conditions.AFFIX_TESTS[last_name(node.func)]
        return conditions.compared_to_any(trace, owner, comparison, arguments.positional[0])
    return call(trace, node, callee or Named(last_name(node.func)), arguments)


def evaluate_arguments(trace, node):
    arguments = Arguments()
    for argument in node.args:
        symbol = expressions.evaluate(trace, argument)
        if isinstance(argument, ast.Starred):
            arguments.spreads.append(UNKNOWN)
        elif not arguments.spreads:  # Positions aren't known after a `*x`.
            arguments.positional.append(symbol)
    for keyword in node.keywords:
        symbol = expressions.evaluate(trace, keyword.value)
        if keyword.arg:
            arguments.keywords[keyword.arg] = symbol
        else:
            arguments.spreads.append(symbol)
    return arguments


def call(trace, node, callee, arguments):
    verb = bus.verb_of(callee)
    if verb in trace.program.verbs.announce:
        return bus.announce(trace, node, arguments)
    if verb in trace.program.verbs.subscribe:
        return bus.subscribe(trace, node, arguments)
    match callee:
        case bus.Subscriber() if arguments.positional:
            return bus.attach(trace, callee, arguments.positional[0])
        case Named("range") if not arguments.spreads:
            return range_of(arguments.positional)
        case Named("dict"):
            entries = contents.gather(trace, arguments.positional, arguments)
            return contents.Dictionary(trace, entries)
    return UNKNOWN


def range_of(limits):
    match limits:
        case [Known(int(stop))]:
            return Range(max(stop, 0))
        case [Known(int(start)), Known(int(stop))]:
            return Range(max(stop - start, 0))
    return UNKNOWN
