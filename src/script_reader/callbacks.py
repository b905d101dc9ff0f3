"""Follows the functions that are passed to outside code, such as a timer."""
import ast
import re

from . import blocks, bus, calls, chosen, contents, doubts, expressions, names
from .program import Scope
from .symbols import NOTHING, Function, Instance, Items, Named, Unsure

# Calls like these are given a function or a class, but don't call it.
NOT_CALLING = re.compile(
    r"isinstance|issubclass|off|disconnect|discard|un(subscribe|listen|register).*"
    r"|remove(.*(listener|handler|callback|hotkey)s?)?",
    re.IGNORECASE,
)

# These call their function for each item. Any other is taken to call it once.
REPEATING = {"map", "starmap", "imap", "filter", "reduce", "sorted", "sort", "min", "max"}


def follow(trace, node, name, arguments, already_followed):
    """`name` is that of the outside function, if it has one."""
    if NOT_CALLING.fullmatch(name or ""):
        return
    before = trace.checkpoint() if name in REPEATING else None
    for callback in callables_among(trace, arguments.symbols()):
        if bus.verb_of(trace.program, callback) in trace.program.verbs.announce:
            trace.warn(node, doubts.WHICH_ANNOUNCED)
        elif already_followed.isdisjoint(scopes_of(trace.program, callback)):
            call_later(trace, node, callback, arguments.blurred())
    if before:
        blocks.repeat_freely(trace, before)


def note_timer(trace, node, timer, arguments):
    """Reports a timer's or a thread's function if a direct call of it would be reported."""
    if isinstance(timer, Scope) and timer.is_class:
        timer = expressions.attribute(trace, timer, "__init__")
    if isinstance(timer, Function):  # It's the scripts' own, and is followed.
        return

    _, slot = trace.program.timers[node]
    if slot.position < len(arguments.positional):
        functions = [arguments.positional[slot.position]]
    elif slot.keyword in arguments.keywords:
        functions = [arguments.keywords[slot.keyword]]
    else:
        functions = [contents.read_key(trace, x, slot.keyword, NOTHING) for x in arguments.spreads]
        for function in callables_among(trace, functions):
            arguments.keywords[slot.keyword] = function
    given = slot.argument_of(node)
    if trace.is_handler and any(chosen.is_chosen_for_a_timer(trace, given, x) for x in functions):
        trace.warn(node, doubts.WHICH_FUNCTION)


def scopes_of(program, callback):
    return [function.scope for function in names.candidates(program, callback)]


def callables_among(trace, symbols):
    program = trace.program
    for symbol in symbols:
        match symbol:
            case Function():
                yield symbol
            case Scope(is_class=True) if symbol.name in program.relevance:
                if symbol is not trace.defining:  # A hook usually just puts it in a list.
                    yield symbol
            case Unsure(options) if any(callables_among(trace, options)):
                yield symbol
            case Items(items):
                yield from callables_among(trace, items)
            case Instance():
                method = expressions.attribute(trace, symbol, "__call__")
                yield from callables_among(trace, [method])
            case Named(name) if name in program.verbs.announce:
                yield symbol
            case Named(name) if name not in program.verbs.subscribe:
                scopes = scopes_of(program, symbol)
                is_property = any(each.is_getter() for each in scopes)
                if not is_property and any(each in program.relevance for each in scopes):
                    yield symbol


def call_later(trace, node, callback, arguments):
    """The variables around a callback may have changed by the time that it runs.

    If it raises then, that doesn't end the handler.
    """
    current = {}
    for key, symbol in trace.values.items():
        match key:
            case frame, name if name in frame.scope.captured_names:
                for dictionary in contents.dictionaries_in(symbol):
                    dictionary.loose_keys |= trace.program.flows.changed_keys({(name, 0)})
                if name in frame.scope.rebound:
                    current[key] = symbol
    trace.values |= {key: contents.either(symbol) for key, symbol in current.items()}
    start = len(trace.steps)
    calls.call(trace, node, callback, arguments)
    trace.land(trace.take_exits(start, ast.Raise))
    trace.values |= current
