"""Follows the functions that are passed to outside code, such as a timer."""
import ast
import re
from dataclasses import replace

from . import blocks, bus, calls, chosen, contents, doubts, expressions, names
from .scopes import Scope
from .symbols import NOTHING, Function, Instance, Items, Named, Unsure

# Calls like these are given a function or a class, but don't call it.
NOT_CALLING = re.compile(
    r"isinstance|issubclass|off|disconnect|discard|un(subscribe|listen|register).*"
    r"|remove(.*(listener|handler|callback|hotkey)s?)?",
    re.IGNORECASE,
)

# These call their function for each item. Any other is taken to call it once.
REPEATING = {"map", "starmap", "imap", "filter", "reduce", "sorted", "sort", "min", "max"}


def follow(trace, node, name, arguments, already_followed):
    """`name` is that of the outside function, if it has one."""
    if NOT_CALLING.fullmatch(name or ""):
        return
    before = trace.checkpoint() if name in REPEATING else None
    for callback in callables_among(trace, arguments.symbols()):
        if bus.verb_of(trace.program, callback) in trace.index.verbs.announce:
            trace.warn(node, doubts.WHICH_ANNOUNCED)
        elif already_followed.isdisjoint(scopes_of(trace.program, callback)):
            call_later(trace, node, callback, arguments.blurred())
    if before:
        blocks.repeat_freely(trace, before)


def slot_of_timer(trace, node, callee):
    """Returns where a call takes its function, if it's of a library's timer or thread."""
    if node not in trace.program.timers:
        return None
    if isinstance(callee, Scope) and callee.is_class:
        callee = expressions.attribute(trace, callee, "__init__")
    _, slot = trace.program.timers[node]
    return None if isinstance(callee, Function) else slot  # The scripts' own is followed.


def functions_in(trace, slot, arguments):
    """Returns what's in a timer's slot, or else what each `**x` may put there."""
    if slot.position < len(arguments.positional):
        return [arguments.positional[slot.position]]
    if slot.keyword in arguments.keywords:
        return [arguments.keywords[slot.keyword]]
    return [contents.read_key(trace, each, slot.keyword, NOTHING) for each in arguments.spreads]


def with_function_named(trace, slot, functions, arguments):
    """Returns the arguments, with a function from a `**x` as a keyword, where `follow` finds it."""
    if slot.position < len(arguments.positional) or slot.keyword in arguments.keywords:
        return arguments
    named = {slot.keyword: function for function in callables_among(trace, functions)}
    return replace(arguments, keywords=arguments.keywords | named)


def warn_if_chosen(trace, node, slot, functions):
    """Reports a timer's or a thread's function if a direct call of it would be reported."""
    given = slot.argument_of(node)
    if trace.is_handler and any(chosen.is_chosen_for_a_timer(trace, given, x) for x in functions):
        trace.warn(node, doubts.WHICH_FUNCTION)


def scopes_of(program, callback):
    return [function.scope for function in names.candidates(program, callback)]


def callables_among(trace, symbols):
    program = trace.program
    for symbol in symbols:
        match symbol:
            case Function():
                yield symbol
            case Scope(is_class=True) if symbol.name in program.relevance:
                if symbol is not trace.plugins.defining:  # A hook usually just puts it in a list.
                    yield symbol
            case Unsure(options) if any(callables_among(trace, options)):
                yield symbol
            case Items(items):
                yield from callables_among(trace, items)
            case Instance():
                method = expressions.attribute(trace, symbol, "__call__")
                yield from callables_among(trace, [method])
            case Named(name) if name in program.index.verbs.announce:
                yield symbol
            case Named(name) if name not in program.index.verbs.subscribe:
                scopes = scopes_of(program, symbol)
                is_property = any(each.is_getter() for each in scopes)
                if not is_property and any(each in program.relevance for each in scopes):
                    yield symbol


def call_later(trace, node, callback, arguments):
    """The variables around a callback may have changed by the time that it runs.

    If it raises then, that doesn't end the handler.
    """
    current = {}
    for key, symbol in trace.values.items():
        match key:
            case frame, name if name in frame.scope.captured_names:
                for dictionary in contents.dictionaries_in(symbol):
                    dictionary.loose_keys |= trace.index.flows.changed_keys({(name, 0)})
                if name in frame.scope.rebound:
                    current[key] = symbol
    trace.values |= {key: contents.either(symbol) for key, symbol in current.items()}
    start = len(trace.steps)
    calls.call(trace, node, callback, arguments)
    trace.land(trace.take_exits(start, ast.Raise))
    trace.values |= current
