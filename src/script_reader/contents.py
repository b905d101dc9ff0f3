"""Follows an event's contents from a handler's parameters to the events that it announces."""
import ast
from dataclasses import dataclass

from stet import Base, Conversion, Field, Formula, Payload, Step, Term, Value

from .flows import items_of
from .index import CONTENTS_KEYWORDS
from .symbols import UNKNOWN, Built, Choice, Items, Known, known, leaves_of, text_of

CONTENTS_NAMES = ("e", "ev", "evt", "event", "payload")


@dataclass(frozen=True)
class Entries:
    """What a dictionary holds at some point: a Base, and then pairs of a key and a symbol."""

    base: Base
    pairs: tuple = ()

    def with_key(self, key, symbol):
        if key is None:
            return UNREADABLE
        return Entries(self.base, tuple({**dict(self.pairs), key: symbol}.items()))

    def updated(self, other):
        """Returns the entries of `{**self, **other}`."""
        if other.base == Base.unreadable:
            return other
        if other.base == Base.empty:
            return Entries(self.base, tuple(dict(self.pairs + other.pairs).items()))
        shadowed = self.in_doubt(dict(self.pairs)).pairs
        base = Base.unreadable if self.base == Base.unreadable else Base.received
        return Entries(base, tuple(dict(shadowed + other.pairs).items()))

    def merged(self, other):
        """Returns what's known of a dictionary that holds either these entries or the other's."""
        if other is UNKNOWN or other.base != self.base:
            return UNREADABLE
        mine, theirs = dict(self.pairs), dict(other.pairs)
        agreed = {key: symbol for key, symbol in self.pairs if theirs.get(key) == symbol}
        return Entries(self.base, tuple((key, agreed.get(key, UNKNOWN)) for key in mine | theirs))

    def in_doubt(self, keys):
        """Forgets these keys. None stands for any key."""
        if None in keys:
            return UNREADABLE
        return self.updated(Entries(Base.empty, tuple((key, UNKNOWN) for key in sorted(keys))))


EMPTY = Entries(Base.empty)
UNREADABLE = Entries(Base.unreadable)


class Dictionary:
    """The symbol for one dictionary. It's the key of its Entries in its own trace's values.

    To any other trace it's shared state, of which nothing is known unless it's a table.
    """

    def __init__(self, trace, entries, table=None):
        trace.values[self] = entries
        self.table = table
        self.loose_keys = set()  # Those that other code may change at any time.


@dataclass(frozen=True)
class Maybe:
    """The symbol for something unknown, which may be or hold one of these dictionaries."""

    dictionaries: frozenset


def dictionaries_in(*symbols):
    found = set()
    for symbol in symbols:
        if isinstance(symbol, Dictionary):
            found.add(symbol)
        elif isinstance(symbol, Maybe):
            found |= symbol.dictionaries
        elif isinstance(symbol, Items):
            found |= dictionaries_in(*symbol.symbols)
        elif isinstance(symbol, Choice):
            found |= dictionaries_in(*leaves_of(symbol))
    return found


def either(*symbols):
    """Returns the symbol for a value that may be any of these."""
    dictionaries = dictionaries_in(*symbols)
    return Maybe(frozenset(dictionaries)) if dictionaries else UNKNOWN


def agreed(symbols):
    """Returns the symbol for a result that's one of these, which is only known if they agree."""
    return symbols[-1] if all(each == symbols[-1] for each in symbols) else either(*symbols)


def part_of(*symbols):
    """Returns the symbol for a value that's made from the items of any collections among these."""
    return either(*(symbol for symbol in symbols if not isinstance(symbol, Dictionary)))


def entries_of(trace, symbol):
    entries = trace.get(symbol) if isinstance(symbol, Dictionary) else UNKNOWN
    if not isinstance(entries, Entries):
        return UNREADABLE
    return entries.in_doubt(symbol.loose_keys) if symbol.loose_keys else entries


def values_in(trace, symbol):
    return [value for _, value in entries_of(trace, symbol).pairs]


def value_of(symbol):
    match symbol:
        case Known(None):
            return Value.null
        case Known(bool(flag)):
            return Value.flag(flag)
        case Known(str(text)):
            return Value.text(text)
        case Known(number):
            return Value.number(float(number))
    return None


def term_of(trace, symbol):
    match symbol, entries_of(trace, symbol).base:
        case Known(), _:
            return Term.literal(value_of(symbol))
        case Field(), _:
            return Term.field(symbol)
        case Conversion(), _:
            return Term.converted(symbol)
        case _, Base.parameter(name):
            return Term.field(Field(name, "#1", None))
    return Term.opaque


def formula_of(trace, symbol):
    return symbol.formula if isinstance(symbol, Built) else Formula.term(term_of(trace, symbol))


def read_key(trace, dictionary, key, fallback=UNKNOWN):
    if not isinstance(dictionary, Dictionary):
        return part_of(dictionary)
    entries = entries_of(trace, dictionary)
    if key is None:
        return either(*values_in(trace, dictionary))
    if key in (own := dict(entries.pairs)):
        return trace.index.unless_mutated(key, own[key]) or either(own[key])
    if entries.base == Base.unreadable:
        return UNKNOWN
    return fallback if entries.base == Base.empty else Field(key, None, value_of(fallback))


def edit(trace, dictionary, changes):
    """Updates a dictionary in place, which other handlers see if it's the event's own."""
    if dictionary in trace.values:
        dictionary.table = None
        trace.set(dictionary, entries_of(trace, dictionary).updated(changes))
    if dictionary is trace.received:
        trace.edited_keys.update(dict(changes.pairs) if changes.base == Base.empty else [None])
        trace.add(Step.work)


def doubt(trace, symbol, keys):
    """Forgets these keys of each dictionary that the symbol may be. None stands for any key."""
    for dictionary in dictionaries_in(symbol):
        edit(trace, dictionary, EMPTY.in_doubt(keys))


def share(trace, symbol, holders):
    """Notes that a value is kept where other code can get at it, and change some of its keys."""
    if isinstance(symbol, Items):
        for each in symbol.symbols:
            share(trace, each, items_of(holders))
    elif dictionaries_in(symbol) and (keys := trace.index.flows.changed_keys(holders)):
        doubt(trace, symbol, keys)
        for dictionary in dictionaries_in(symbol):
            dictionary.loose_keys |= keys


def loosen_changes(trace, before):
    """Lets what has been changed in place since the checkpoint happen at any time.

    Returns whether that leaves less known.
    """
    has_loosened = False
    for dictionary in set(trace.edited_since(before)) & trace.values.keys():
        earlier, later = before.values[dictionary], trace.values[dictionary]
        keys = keys_that_differ(earlier, later) - dictionary.loose_keys
        dictionary.loose_keys |= keys
        has_loosened |= bool(keys)
    return has_loosened


def keys_that_differ(first, second):
    """None stands for any key."""
    if not all(isinstance(each, Entries) for each in (first, second)) or first.base != second.base:
        return {None}
    mine, theirs = dict(first.pairs), dict(second.pairs)
    return (mine.keys() ^ theirs.keys()) | {key for key in mine if mine[key] != theirs.get(key)}


def edit_untracked(trace, owner, key):
    """Notes a change in place to something whose entries aren't followed, such as a field."""
    if isinstance(owner, Maybe):
        doubt(trace, owner, [key])
    elif isinstance(owner, Field):
        trace.edited_keys |= {owner.name, owner.position or owner.name}
        trace.add(Step.work)


def call_method(trace, dictionary, method, arguments):
    entries = entries_of(trace, dictionary)
    match method, arguments.positional:
        case "get", [key] if not arguments.keywords and not arguments.spreads:
            return read_key(trace, dictionary, text_of(key), known(None))
        case "get", [key, fallback]:
            if not isinstance(fallback, Known):
                trace.tables.unread_defaults.add(text_of(key))
            return read_key(trace, dictionary, text_of(key), fallback)
        case "copy", [] if not arguments.keywords:
            return Dictionary(trace, EMPTY.updated(entries))
        case "items", [] if entries.base == Base.empty and entries.pairs:
            return Items(tuple(Items((known(key), symbol)) for key, symbol in entries.pairs))
        case "update", others:
            edit(trace, dictionary, gather(trace, others, arguments))
        case "pop" | "setdefault", [key, *_]:
            edit(trace, dictionary, EMPTY.with_key(text_of(key), UNKNOWN))
        case "clear" | "popitem", []:
            edit(trace, dictionary, UNREADABLE)
    return UNKNOWN


def gather(trace, dictionaries, arguments):
    """Returns the entries of these dictionaries, updated with a call's keywords."""
    entries = EMPTY
    for dictionary in [*dictionaries, *arguments.spreads]:
        entries = entries.updated(entries_of(trace, dictionary))
    return entries.updated(Entries(Base.empty, tuple(arguments.keywords.items())))


def payload_of(trace, entries):
    return Payload(entries.base, {key: formula_of(trace, symbol) for key, symbol in entries.pairs})


def announced_entries(trace, arguments):
    """Returns the contents that are made by an announcement's arguments after the event's name."""
    match arguments.positional, list(arguments.keywords.items()), arguments.spreads:
        case [Dictionary() as whole], [], []:
            return entries_of(trace, whole)
        case [], [(keyword, whole)], [] if keyword in CONTENTS_KEYWORDS:
            if not isinstance(whole, Known):
                field = whole if isinstance(whole, Built) else UNKNOWN
                return entries_of(trace, whole).with_key(keyword, field)
        case [Dictionary() as first], pairs, []:
            return entries_of(trace, first).updated(Entries(Base.empty, tuple(pairs)))

    entries = gather(trace, [], arguments)
    for at, symbol in enumerate(arguments.positional, 1):
        entries = entries.with_key(f"#{at}", symbol)
    return entries


@dataclass(frozen=True)
class Bundle:
    """An announcement of one value and any keywords. Among its names, None stands for any."""

    keys: frozenset  # The value's own, which are listed with the keywords.
    keywords: frozenset
    is_dictionary: bool  # Whether the value surely is one.

    def fits(self, first, required):
        """Whether a function could take the value itself as its first parameter."""
        return first not in self.keys and (None in self.keywords or required <= self.keywords)

    def may_confuse(self, parameter):
        return parameter not in self.keywords and not self.keys.isdisjoint([parameter, None])


def names_in(entries):
    return frozenset([*dict(entries.pairs), *([] if entries.base == Base.empty else [None])])


def bundle_of(trace, arguments):
    [value], keywords = arguments.positional, names_in(gather(trace, [], arguments))
    if not isinstance(value, Dictionary):
        return Bundle(frozenset(), keywords, False)
    entries = entries_of(trace, value)
    is_dictionary = is_contents(entries) or not isinstance(entries.base, Base.parameter)
    return Bundle(names_in(entries), keywords, is_dictionary)


def is_contents(entries):
    """Only its name tells whether a lone parameter is all of the contents or one field."""
    return entries.base == Base.received or entries.base in map(Base.parameter, CONTENTS_NAMES)


def looks_into(node, name):
    """Whether a function treats its parameter as a record with fields."""
    methods = {each.func for each in ast.walk(node) if isinstance(each, ast.Call)}
    for each in ast.walk(node):
        match each:
            case ast.Subscript(owner, ast.Constant(str())) | ast.keyword(None, owner):
                owners = [owner]
            case ast.Attribute(owner, attribute) if attribute == "get" or each not in methods:
                owners = [owner]
            case ast.Dict(keys, values):
                owners = [value for key, value in zip(keys, values) if key is None]
            case _:
                continue
        if any(isinstance(owner, ast.Name) and owner.id == name for owner in owners):
            return True
    return False


def default_of(expression):
    return known(expression.value) if isinstance(expression, ast.Constant) else UNKNOWN


def receive(trace, bound_count, event):
    """Binds the current function's parameters, after the first few, to an event's contents."""
    node = trace.frame.scope.node
    positional, defaults = trace.frame.scope.parameters()
    positional = positional[bound_count:]
    keyword_only = [parameter.arg for parameter in node.args.kwonlyargs]
    first, others = positional[0] if positional else None, positional[1:] + keyword_only
    is_alone = not others and not node.args.kwarg and not node.args.vararg
    required = set(others) - defaults.keys()

    # A dictionary's keys are listed with the keywords, but this function may tell them apart.
    bundles = trace.program.lessons.bundles_of(event) if first and not is_alone else []
    bundles = [each for each in bundles if each.fits(first, required)]

    if first and not required:
        if looks_into(node, first):
            if first not in trace.index.nesting_keywords:
                keywords = {name for each in bundles for name in each.keywords}
                return receive_whole(trace, first, Entries(Base.received).in_doubt(keywords))
        elif is_alone:
            return receive_whole(trace, first, Entries(Base.parameter(first)))

    rest = Entries(Base.received)
    positional_only = [parameter.arg for parameter in node.args.posonlyargs]
    for at, name in enumerate(positional, 1):
        # The first parameter may be all of the contents, so its default says nothing.
        fallback = value_of(default_of(defaults.get(name))) if at > 1 else None
        trace.bind(name, Field(f"#{at}" if name in positional_only else name, f"#{at}", fallback))
        rest = rest.with_key(name, UNKNOWN).with_key(f"#{at}", UNKNOWN)
    for name in keyword_only:
        trace.bind(name, Field(name, None, value_of(default_of(defaults.get(name)))))
        rest = rest.with_key(name, UNKNOWN)
    if node.args.vararg:
        rest = rest.in_doubt([f"#{at + 1}" for at in range(trace.index.most_positions)])

    for bundle in bundles:
        rest = rest.in_doubt(bundle.keys)
        for name in filter(bundle.may_confuse, others):
            trace.bind(name, UNKNOWN)
    if any(each.is_dictionary for each in bundles):
        trace.received = Dictionary(trace, Entries(Base.received))
        trace.bind(first, either(trace.received))
    if node.args.kwarg:
        trace.bind(node.args.kwarg.arg, Dictionary(trace, rest))


def receive_whole(trace, name, entries):
    trace.received = Dictionary(trace, entries)
    trace.bind(name, trace.received)
