"""Builds the Names of event_names.stet, from fields and constants."""
from dataclasses import dataclass, replace

from stet import Condition, Name, Part, Term, TextMethod, Value

from .contents import term_of
from .symbols import MAX_TEXT, UNKNOWN, Known, text_of

# A name that's built from itself in a loop can get too deep to pass on, or double each time.
MAX_PIECES = 100

UNREAD = Name.part(Part(Term.opaque, True, ()))


@dataclass(frozen=True)
class Built:
    """The symbol for text that's only known where it names an event."""

    name: Name
    has_field: bool
    size: int = 1


@dataclass(frozen=True)
class Conditional:
    """The same for `yes if test else no`. Each side is a Built, a Conditional or unknown."""

    condition: Condition
    test: object  # Its node.
    yes: object
    no: object
    size: int


NAMES = (Built, Conditional)


def conditional(condition, test, yes, no):
    if not (yes and no or is_readable(yes or no) or isinstance(yes or no, Conditional)):
        return UNKNOWN  # Nothing suggests that it's text, as in `None if off else obs.mute`.
    size = sum(side.size if side else 1 for side in (yes, no))
    return within_limit(Conditional(condition, test, yes, no, size))


def on_each_side(symbol, change):
    if isinstance(symbol, Conditional):
        sides = on_each_side(symbol.yes, change), on_each_side(symbol.no, change)
        return conditional(symbol.condition, symbol.test, *sides)
    return symbol and change(symbol)


def piece(trace, symbol):
    """Returns the symbol as one of the NAMES, if it can be part of a name."""
    if isinstance(symbol, NAMES):
        return symbol
    if text_of(symbol) is not None:
        return fixed(symbol.value)
    if (term := term_of(trace, symbol)) == Term.opaque:
        return UNKNOWN
    return Built(Name.part(Part(term, False, ())), has_field=not isinstance(symbol, Known))


def fixed(text):
    return Built(Name.fixed(text), has_field=False)


def formatted(trace, symbol, has_format):
    """Returns what a symbol gives in an f-string, unless it's a constant with no format."""

    def format_one(built):
        if has_format:
            return Built(UNREAD, built.has_field)
        match built.name:
            case Name.part(Part(Term.literal(Value.number(number)))) if number.is_integer():
                return fixed(str(int(number)))
            case Name.part(Part(term)):
                return replace(built, name=Name.part(Part(term, True, trace.program.plain_enums)))
        return built

    return on_each_side(piece(trace, symbol), format_one)


def joined(trace, symbols):
    built, *others = [piece(trace, symbol) for symbol in symbols]
    for other in others:
        built = on_each_side(built, lambda left: on_each_side(other, lambda x: join(left, x)))
    return built


def join(left, right):
    match left.name, right.name:
        case Name.fixed(start), Name.fixed(end):
            return fixed(start + end) if len(start + end) <= MAX_TEXT else UNKNOWN
    name, has_field = Name.joined(left.name, right.name), left.has_field or right.has_field
    return within_limit(Built(name, has_field, left.size + right.size))


def converted(built, method):
    if isinstance(built.name, Name.fixed):
        return fixed(getattr(built.name._0, method)())
    name = Name.converted(built.name, (getattr(TextMethod, method),))
    return within_limit(Built(name, built.has_field, built.size + 1))


def within_limit(built):
    return built if built.size <= MAX_PIECES else UNKNOWN


def is_readable(built):
    """If a field is in it, the cascade tells whether it's known."""
    return isinstance(built, Built) and (built.has_field or isinstance(built.name, Name.fixed))


def template_of(name):
    """Returns a template that the name fits, whatever the contents."""
    match name:
        case Name.fixed(text):
            return (text,)
        case Name.joined(left, right):
            start, end = template_of(left), template_of(right)
            return (*start[:-1], start[-1] + end[0], *end[1:])
    return ("", "")
