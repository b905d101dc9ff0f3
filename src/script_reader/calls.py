"""Reads a call."""
import ast
from dataclasses import dataclass, field

from . import bus, expressions
from .program import last_name
from .symbols import UNKNOWN, Named


@dataclass
class Arguments:
    positional: list = field(default_factory=list)
    keywords: dict = field(default_factory=dict)
    spreads: list = field(default_factory=list)  # Each `**x`, and UNKNOWN for a `*x`.


def evaluate_call(trace, node):
    callee = expressions.evaluate(trace, node.func) or Named(last_name(node.func))
    return call(trace, node, callee, evaluate_arguments(trace, node))


def evaluate_arguments(trace, node):
    arguments = Arguments()
    for argument in node.args:
        symbol = expressions.evaluate(trace, argument)
        if isinstance(argument, ast.Starred):
            arguments.spreads.append(UNKNOWN)
        elif not arguments.spreads:  # Positions aren't known after a `*x`.
            arguments.positional.append(symbol)
    for keyword in node.keywords:
        symbol = expressions.evaluate(trace, keyword.value)
        if keyword.arg:
            arguments.keywords[keyword.arg] = symbol
        else:
            arguments.spreads.append(symbol)
    return arguments


def call(trace, node, callee, arguments):
    verb = bus.verb_of(callee)
    if verb in trace.program.verbs.announce:
        return bus.announce(trace, node, arguments)
    if verb in trace.program.verbs.subscribe:
        return bus.subscribe(trace, node, arguments)
    match callee:
        case bus.Subscriber() if arguments.positional:
            return bus.attach(trace, callee, arguments.positional[0])
    return UNKNOWN
