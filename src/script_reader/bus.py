"""Reads the calls that announce events and subscribe to them."""
from dataclasses import dataclass

from stet import Announcement, Condition, Conversion, Field, Step, Warning

from . import building, contents, doubts, names, rows, templates, verbs
from .building import BUILT
from .symbols import (
    UNKNOWN, Choice, Function, Instance, Items, Known, Named, is_row, known, text_of,
)

EVENT_KEYWORDS = ("event", "event_name", "event_type", "topic", "name")
FILTER_KEYWORDS = ("when", "where", "condition", "filter", "predicate")


@dataclass(frozen=True)
class Subscriber:
    """A subscription that's waiting for its handler, as a decorator is."""

    events: tuple
    place: object
    filters: tuple  # Functions of the event, which all have to return true.
    has_unreadable_filter: bool
    is_once: bool

    def missing_handler(self):
        return Warning(self.place, doubts.WHICH_HANDLER)


@dataclass
class Listener:
    event: str
    function: Function
    subscriber: Subscriber
    captured: dict  # The variables that it can see in the calls around it.

    def identity(self):
        return self.event, self.function.scope, self.subscriber.place


def verb_of(program, callee):
    """Returns the name by which a callee may be one of the bus's functions."""
    match callee:
        case Named(name):
            return name
        case Function(scope) if program.index.is_bus(scope):
            return scope.name
    return None


def may_be_a_helper(program, callee):
    """Whether an unknown object's `trigger`, say, may be a method that only uses the bus."""
    scopes = [each.scope for each in names.candidates(program, callee)]
    return any(not program.index.is_bus(x) and not verbs.calls_its_namesake(x) for x in scopes)


def take_event(arguments):
    """Removes the argument that names the event, and returns it."""
    for at, symbol in enumerate(arguments.positional):
        if not isinstance(symbol, Function):
            return arguments.positional.pop(at)
    for keyword in EVENT_KEYWORDS:
        if keyword in arguments.keywords:
            return arguments.keywords.pop(keyword)
    return UNKNOWN


def announce(trace, node, arguments):
    def write(name):
        if isinstance(name, building.Conditional):
            trace.choose(name.condition, name.test, lambda: write(name.yes), lambda: write(name.no))
        elif building.is_readable(name):
            write_announcement(trace, node, name.name, arguments)
        else:
            trace.warn(node, doubts.WHICH_ANNOUNCED)

    is_first = any(map(is_row, arguments.positional[:1]))  # A row may be a function.
    event = arguments.positional.pop(0) if is_first else take_event(arguments)
    if is_row(event) and trace.route.is_void:
        return UNKNOWN
    if is_row(event) and text_of(event) is None and trace.is_handler:
        # A test may rule it out, as it usually does the None that `get` gives.
        rows.note_failure(trace)
        write_announcement(trace, node, building.UNREAD, arguments)
    else:
        write(building.piece(trace, event))
    return UNKNOWN


def write_announcement(trace, node, event, arguments):
    template = templates.of_name(event)
    entries = contents.announced_entries(trace, arguments)
    payload = contents.payload_of(trace, entries)
    if len(arguments.positional) == 1:
        trace.program.lessons.bundles.add(template, [contents.bundle_of(trace, arguments)])
    trace.add(Step.announce(Announcement(event, payload, 1, trace.place(node))))
    if keys := trace.program.lessons.edited_keys.about(template):
        by_position = {f"#{at}": each for at, each in enumerate(arguments.positional, 1)}
        for name, symbol in (by_position | arguments.keywords).items():
            # A handler may have taken the dictionary for one field, and changed any part of it.
            contents.doubt(trace, symbol, [None] if name in keys else keys)
        for name, symbol in entries.pairs:
            if name in keys or None in keys:
                contents.doubt(trace, symbol, [None])


def subscribe(trace, node, verb, arguments):
    tests = [arguments.keywords.pop(name) for name in FILTER_KEYWORDS if name in arguments.keywords]
    filters = tuple(each for each in tests if isinstance(each, Function))
    is_unreadable = any(not isinstance(each, (Function, Known)) for each in tests)
    is_once = verb == "once" or arguments.keywords.get("once") == known(True)
    first = take_event(arguments)
    events = [text_of(each) for each in (first.symbols if isinstance(first, Items) else [first])]
    events += [text_of(each) for each in arguments.positional if text_of(each)]
    if None in events:
        trace.warn(node, doubts.WHICH_SUBSCRIBED)
    events = tuple(event for event in events if event is not None)
    if not events:
        return UNKNOWN

    subscriber = Subscriber(events, trace.place(node), filters, is_unreadable, is_once)
    trace.unattached.append(subscriber)
    if node in trace.index.decorators:  # Its handler is the function below it.
        return subscriber

    choices = [names.candidates(trace.program, symbol) for symbol in arguments.symbols()]
    handlers = [each[0] for each in choices if len(each) == 1]
    others = [each for each in arguments.positional if not isinstance(each, Known)]
    if handlers and (len(handlers) > 1 or len(others) > 1 or arguments.spreads):
        trace.warnings.add(subscriber.missing_handler())
    return attach(trace, subscriber, handlers[0]) if handlers else subscriber


def attach(trace, subscriber, handler):
    if isinstance(handler, Function):
        if subscriber in trace.unattached:
            trace.unattached.remove(subscriber)
        if handler.overrides:
            trace.warnings.add(subscriber.missing_handler())
        is_closure = any(each.frame for each in [handler, *subscriber.filters])
        captured = captured_values(trace) if is_closure else {}
        if trace.is_handler:
            forget_this_event([*handler.bound, *captured.values()])
        for event in subscriber.events:
            trace.listeners.append(Listener(event, handler, subscriber, captured))
    return handler


def captured_values(trace):
    """Returns the variables as a handler will find them later, when some may have changed."""
    captured = {}
    for key, symbol in trace.values.items():
        match key:
            case frame, name:
                is_lost = trace.is_handler and is_for_one_event(symbol)
                captured[key] = UNKNOWN if is_lost or name in frame.scope.rebound else symbol
    return captured


def forget_this_event(symbols):
    for owner in symbols:
        if isinstance(owner, Instance) and owner.made_at:
            for name, symbol in owner.attributes.items():
                if is_for_one_event(symbol):
                    owner.attributes[name] = UNKNOWN


def is_for_one_event(symbol):
    """Whether it may depend on the running handler's event, which isn't the next one's."""
    if isinstance(symbol, Items):
        return any(map(is_for_one_event, symbol.symbols))
    return is_row(symbol) or isinstance(symbol, (Field, Conversion, Condition, Choice, *BUILT))
