"""Builds the Names of event_names.stet, from fields and constants."""
from dataclasses import dataclass

from stet import Name, Part, Term, TextMethod

from .contents import term_of
from .symbols import MAX_TEXT, UNKNOWN, Known, text_of

# A name that's built from itself in a loop can get too deep to pass on, or double each time.
MAX_PIECES = 100

UNREAD = Name.part(Part(Term.opaque, True, ()))


@dataclass(frozen=True)
class Built:
    """The symbol for text that's only known where it names an event."""

    name: Name
    has_field: bool
    size: int = 1


def piece(trace, symbol):
    """Returns the symbol as a Built, if it can be part of a name."""
    if isinstance(symbol, Built):
        return symbol
    if text_of(symbol) is not None:
        return fixed(symbol.value)
    return field(trace, symbol, is_formatted=False)


def fixed(text):
    return Built(Name.fixed(text), has_field=False)


def field(trace, symbol, is_formatted):
    term = term_of(trace, symbol)
    if not isinstance(term, (Term.field, Term.converted)):
        return UNKNOWN
    enums = trace.program.plain_enums if is_formatted else ()
    return Built(Name.part(Part(term, is_formatted, enums)), has_field=True)


def formatted(trace, symbol, has_format):
    """Returns what a symbol gives in an f-string, unless it's a constant with no format."""
    if isinstance(symbol, Known):
        return Built(UNREAD, has_field=False)
    built = symbol if isinstance(symbol, Built) else field(trace, symbol, is_formatted=True)
    return Built(UNREAD, built.has_field) if built and has_format else built


def joined(trace, symbols):
    built, *others = [piece(trace, symbol) for symbol in symbols]
    for other in others:
        built = built and other and join(built, other)
    return built


def join(left, right):
    match left.name, right.name:
        case Name.fixed(start), Name.fixed(end):
            return fixed(start + end) if len(start + end) <= MAX_TEXT else UNKNOWN
    name, has_field = Name.joined(left.name, right.name), left.has_field or right.has_field
    return within_limit(Built(name, has_field, left.size + right.size))


def converted(built, method):
    if isinstance(built.name, Name.fixed):
        return fixed(getattr(built.name._0, method)())
    name = Name.converted(built.name, (getattr(TextMethod, method),))
    return within_limit(Built(name, built.has_field, built.size + 1))


def within_limit(built):
    return built if built.size <= MAX_PIECES else UNKNOWN


def is_readable(built):
    """If a field is in it, the cascade tells whether it's known."""
    return isinstance(built, Built) and (built.has_field or isinstance(built.name, Name.fixed))


def template_of(name):
    """Returns a template that the name fits, whatever the contents."""
    match name:
        case Name.fixed(text):
            return (text,)
        case Name.joined(left, right):
            start, end = template_of(left), template_of(right)
            return (*start[:-1], start[-1] + end[0], *end[1:])
    return ("", "")
