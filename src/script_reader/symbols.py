"""What an expression in a script stands for, as far as that can be told without running it.

A field of the event is a `stet.Field` or a `stet.Conversion`, and a module or a class is its Scope.
"""
from dataclasses import dataclass, field

UNKNOWN = None
MISSING = object()  # The way that a lookup takes if its key isn't in the table.

# A text that's built from itself in a loop could double each time.
MAX_TEXT = 10_000


@dataclass(frozen=True)
class Storable:
    """A symbol that a table can hold."""

    is_row: bool = field(default=False, compare=False, kw_only=True)  # It came from a table.


@dataclass(frozen=True)
class Known(Storable):
    """A literal. Its type is kept so that True and 1 are different symbols."""

    value: object
    kind: type


NOTHING = Known(None, type(None), is_row=True)  # What a lookup gives if there's no row.


@dataclass(frozen=True)
class Member(Known):
    """A member of an Enum. If it only equals itself, it's known by a text such as "Scene.BRB"."""

    inner: object  # The symbol for its `.value`.
    only_equals_itself: bool = False


@dataclass(frozen=True)
class Items(Storable):
    """A tuple, a list or a set that's written out."""

    symbols: tuple
    is_tuple: bool = field(default=False, compare=False)


@dataclass(frozen=True)
class Range:
    size: int


@dataclass(frozen=True)
class Named:
    """Something that's only known by its last name, as `emit` is in `self.bus.emit`."""

    name: str
    is_outside: bool = False  # It isn't the scripts' own, so it can't be one of their methods.
    has_known_class: bool = False  # It's called on something such as `super()`.
    origin: tuple | None = None  # If it may be a folder of scripts, the file and its Import.


@dataclass(frozen=True)
class Function(Storable):
    scope: object
    frame: object = None  # The call that it was defined in, whose variables it can see.
    bound: tuple = ()  # Its first arguments, such as `self`.
    overrides: tuple = ()  # If its object's class isn't known, the methods that it may be instead.
    layers: int | None = None  # While it's being decorated, how many decorators it has so far.


@dataclass(frozen=True)
class Generator:
    """What a function that yields returns, which may be made into a context manager."""

    scope: object


@dataclass(eq=False)
class Instance:
    scope: object
    made_at: object = None  # The node of the call that made it, if that's known.
    attributes: dict = field(default_factory=dict)  # Those that only `__init__` sets.


@dataclass(frozen=True)
class AnyHeir:
    """A class or one of its subclasses, as `cls` is if its method's object can't be told."""

    scope: object


@dataclass(eq=False)
class Choice:
    """What a variable or a dictionary holds, if that depends on a lookup. See rows.py."""

    lookup: object
    by_way: dict


@dataclass(frozen=True)
class Built:
    """A text or a sum that's only known where it names an event or fills a field.

    See building.py.
    """

    name: object  # Its Name, or None if it can't be read as one, as with `a - b`.
    formula: object
    has_field: bool
    size: int = 1


@dataclass(frozen=True)
class Unsure:
    """Something that could come from either of two scripts. See unsure.py."""

    options: tuple


def options_of(symbol):
    return symbol.options if isinstance(symbol, Unsure) else (symbol,)


def one_of(symbols):
    """Returns the symbol for what's one of these, if they agree or any of them could be called."""
    options = tuple(dict.fromkeys(each for symbol in symbols for each in options_of(symbol)))
    if len(options) == 1:
        return options[0]
    is_data = all(each is UNKNOWN or isinstance(each, (Known, Items, Built)) for each in options)
    return UNKNOWN if is_data else Unsure(options)


def leaves_of(symbol):
    if not isinstance(symbol, Choice):
        return [symbol]
    return [leaf for each in symbol.by_way.values() for leaf in leaves_of(each)]


def known(value, is_row=False):
    """Returns a symbol for the value, if it's one that values.stet can hold exactly."""
    if isinstance(value, str):
        is_exact = not any("\ud800" <= char <= "\udfff" for char in value)
    else:
        is_exact = value is None or isinstance(value, (int, float)) and abs(value) < 2**53
    return Known(value, type(value), is_row=is_row) if is_exact else UNKNOWN


def text_of(symbol):
    return symbol.value if isinstance(symbol, Known) and symbol.kind is str else None


def is_row(symbol):
    return isinstance(symbol, Storable) and symbol.is_row
