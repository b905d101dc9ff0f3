"""Reads a text or a sum that's built from fields, as `f"light.{e['key']}"` or `e["n"] + 1` is.

There's no telling yet whether it will name an event or fill a field, so a Built holds both its
Name and its Formula. event_names.stet says why those differ. Here, that shows in three ways:
- `a - b` has a Formula but no Name.
- A plain Enum's member has a Name, but its Formula is opaque.
- A Conditional can only be a name, since each side is written as an announcement of its own.
"""
from dataclasses import dataclass, replace

from stet import Condition, Formula, Name, Operator, Part, Term, TextMethod, Value

from .contents import term_of
from .symbols import MAX_TEXT, UNKNOWN, Built, Known, Member, text_of

# A text that's built from itself in a loop can get too deep to pass on, or double each time.
MAX_PIECES = 100

UNREAD = Name.part(Part(Term.opaque, True, ()))
OPAQUE = Formula.term(Term.opaque)


@dataclass(frozen=True)
class Conditional:
    """`yes if test else no` as a name. Each side is a Built, a Conditional or unknown."""

    condition: Condition
    test: object  # Its node.
    yes: object
    no: object
    size: int


BUILT = (Built, Conditional)  # The kinds of symbol that this module makes.


def conditional(condition, test, yes, no):
    yes, no = (UNKNOWN if isinstance(x, Built) and x.name is None else x for x in (yes, no))
    if not (yes and no or is_readable(yes or no) or isinstance(yes or no, Conditional)):
        return UNKNOWN  # Nothing suggests that it's text, as in `None if off else obs.mute`.
    size = sum(side.size if side else 1 for side in (yes, no))
    return within_limit(Conditional(condition, test, yes, no, size))


def on_each_side(symbol, change):
    if isinstance(symbol, Conditional):
        sides = on_each_side(symbol.yes, change), on_each_side(symbol.no, change)
        return conditional(symbol.condition, symbol.test, *sides)
    return symbol and change(symbol)


def piece(trace, symbol):
    """Returns the symbol as one of the BUILT kinds, if it can be part of a name or a formula."""
    if isinstance(symbol, BUILT):
        return symbol
    if (term := term_of(trace, symbol)) == Term.opaque:
        return UNKNOWN
    operand = Formula.operand(term, trace.index.plain_enums)
    if text_of(symbol) is None:
        return Built(Name.part(Part(term, False, ())), operand, not isinstance(symbol, Known))
    is_text = not (isinstance(symbol, Member) and symbol.only_equals_itself)
    return fixed(symbol.value) if is_text else Built(Name.fixed(symbol.value), OPAQUE, False)


def fixed(text):
    return Built(Name.fixed(text), Formula.term(Term.literal(Value.text(text))), has_field=False)


def formatted(trace, symbol, has_format):
    """Returns what a symbol gives in an f-string, unless it's a constant with no format."""

    def format_one(built):
        if has_format:
            return UNKNOWN if built.name is None else Built(UNREAD, OPAQUE, built.has_field)
        if not isinstance(built.formula, (Formula.term, Formula.formatted)):
            built = replace(built, formula=Formula.formatted(built.formula))
        match built.name:
            case Name.part(Part(Term.literal(Value.number(number)))) if number.is_integer():
                return fixed(str(int(number)))
            case Name.part(Part(term)):
                return replace(built, name=Name.part(Part(term, True, trace.index.plain_enums)))
        return built

    return on_each_side(piece(trace, symbol), format_one)


def joined(trace, symbols, operator=Operator.plus):
    built, *others = [piece(trace, symbol) for symbol in symbols]
    for other in others:
        built = on_each_side(built, lambda a: on_each_side(other, lambda b: join(a, operator, b)))
    return built


def join(left, operator, right):
    match left.name, operator, right.name:
        case Name.fixed(start), Operator.plus, Name.fixed(end):
            is_short = len(start + end) <= MAX_TEXT
            return folded(start + end, left, right) if is_short else UNKNOWN
    is_name = operator == Operator.plus and left.name is not None and right.name is not None
    name = Name.joined(left.name, right.name) if is_name else None
    formula = Formula.combined(left.formula, operator, right.formula)
    has_field = left.has_field or right.has_field
    return within_limit(Built(name, formula, has_field, left.size + right.size))


def converted(built, method_name):
    if isinstance(built.name, Name.fixed):
        return folded(getattr(built.name._0, method_name)(), built)
    method = getattr(TextMethod, method_name)
    name = None if built.name is None else Name.converted(built.name, (method,))
    formula = Formula.converted(built.formula, method)
    return within_limit(Built(name, formula, built.has_field, built.size + 1))


def folded(text, *parts):
    """Returns a text that's made from constants. A plain Enum's member is only text in a name."""
    is_text = all(part.formula != OPAQUE for part in parts)
    return fixed(text) if is_text else replace(fixed(text), formula=OPAQUE)


def within_limit(built):
    return built if built.size <= MAX_PIECES else UNKNOWN


def is_readable(built):
    """If a field is in it, the cascade tells whether it's known."""
    is_name = isinstance(built, Built) and built.name is not None
    return is_name and (built.has_field or isinstance(built.name, Name.fixed))
