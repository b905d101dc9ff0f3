"""Reads a lookup in a table: a dictionary that's written out, and that the scripts never change."""
import ast
from dataclasses import dataclass, replace
from functools import cached_property

from stet import Term

from . import conditions, contents, rows
from .symbols import MISSING, NOTHING, UNKNOWN, Function, Items, Known, Member, is_row, text_of
from .syntax import source_of


@dataclass(eq=False)
class Table:
    """A dictionary as it's written out. Whether it's changed is only asked when it's used."""

    node: ast.expr
    items: list  # For each, the key's symbol, the value's node and the value's symbol.

    @cached_property
    def rows(self):
        """By the keys' values, so that 1 and True are one key, as they are in Python."""
        return {key.value: row_of(node, symbol) for key, node, symbol in self.items}

    @cached_property
    def keys(self):
        return {key.value: key for key, _, _ in reversed(self.items)}

    def term(self, way):
        return Term.literal(contents.value_of(self.keys[way]))

    def word(self, way):
        key = self.keys[way]
        return key.value if isinstance(key, Member) and key.only_equals_itself else repr(key.value)


def written_out(node, items):
    """An empty dictionary is only there to be filled."""
    has_constant_keys = items and all(isinstance(key, Known) for key, _, _ in items)
    return Table(node, items) if has_constant_keys else None


def row_of(node, symbol):
    """Returns the symbol marked as a row, if it's of a kind that a row can be."""
    if isinstance(node, ast.Tuple) and not node.elts:
        symbol = Items((), is_tuple=True)
    match symbol:
        case Known() | Function():
            return replace(symbol, is_row=True)
        case Items(symbols, is_tuple=True):
            nodes = node.elts if isinstance(node, ast.Tuple) else [None] * len(symbols)
            parts = tuple(map(row_of, nodes, symbols))
            if all(map(is_row, parts)):
                return Items(parts, is_tuple=True, is_row=True)
    return contents.either(symbol)


def lookup_of(trace, owner, key, owner_node=None, key_node=None):
    """Returns a Lookup, if the owner is a table and the key is a constant or a field."""
    table = owner.table if isinstance(owner, contents.Dictionary) else None
    if not table or (term := contents.term_of(trace, key)) == Term.opaque:
        return None
    if trace.index.may_change_table(table.node):
        return None
    return rows.Lookup(table, term, key_node, owner_node)


def way_of(trace, lookup, key):
    if not lookup:
        return rows.UNREAD
    if isinstance(key, Known):
        return key.value if key.value in lookup.table.rows else MISSING
    return rows.way_of(trace, lookup)


def subscript(trace, node, owner, key):
    if is_row(owner):
        return index(trace, node, owner, key)
    lookup = lookup_of(trace, owner, key, node.value, node.slice)
    way = way_of(trace, lookup, key)
    if way is MISSING:
        return fail(trace, node, lookup.key)
    return row_at(trace, lookup, way) or contents.read_key(trace, owner, text_of(key))


def get(trace, node, owner, arguments):
    """Reads a call of a dictionary's `get`."""
    lookup, key, default = None, UNKNOWN, []
    if len(arguments.positional) in (1, 2) and not arguments.keywords and not arguments.spreads:
        key, *default = arguments.positional
        lookup = lookup_of(trace, owner, key, node.func.value, node.args[0])
    way = way_of(trace, lookup, key)
    if way is MISSING:
        row = row_of(node.args[-1], default[0]) if default else NOTHING
        return row if is_row(row) else default[0]
    return row_at(trace, lookup, way) or contents.call_method(trace, owner, "get", arguments)


def row_at(trace, lookup, way):
    """Returns None for any other kind of row, of which a handler may know more if it's its own."""
    if way is rows.UNREAD:
        return NOTHING if lookup and trace.route.is_void else None
    row = lookup.table.rows[way]
    return row if is_row(row) else None


def has_key(trace, owner, key):
    """Returns the condition for `key in owner`, or None if that isn't a lookup."""
    if not (lookup := lookup_of(trace, owner, key)):
        return None
    ways = [way_of(trace, lookup, key)] if isinstance(key, Known) else rows.open_ways(trace, lookup)
    if len(ways) == 1:
        trace.tables.tested_picks.update(rows.picks_of(trace, lookup.key))
        return conditions.settled(ways[0] is not MISSING)

    # As in `e.get("a") in T and T[e["a"]]`, the pick may have read the field in another way.
    found = {lookup.key: frozenset(lookup.table.rows)}
    is_missing = any(rows.is_ruled_out(trace, found, each.key) for each, _ in trace.tables.picks)
    return conditions.NEVER if is_missing else lookup.finds_a_row()


def index(trace, node, row, key):
    match row, key:
        case Known(None), _:
            return fail(trace, node)
        case Items(symbols), Known(int(at)):
            return symbols[at] if -len(symbols) <= at < len(symbols) else fail(trace, node)
    return UNKNOWN


def unpack(trace, node, row):
    """Returns a row's part for each of the targets in a tuple of them."""
    count = len(node.elts)
    if row == NOTHING:
        return [fail(trace, node)] * count
    symbols = row.symbols if isinstance(row, Items) else None
    star = next((at for at, x in enumerate(node.elts) if isinstance(x, ast.Starred)), None)
    if symbols is None:
        return [UNKNOWN] * count
    if star is None or len(symbols) < count - 1:
        return symbols if len(symbols) == count else [fail(trace, node)] * count
    end = len(symbols) - (count - 1 - star)
    return [*symbols[:star], Items(symbols[star:end], is_row=True), *symbols[end:]]


def fail(trace, node, key=None):
    rows.note_failure(trace, key)
    trace.abort(f"{source_of(node)} can be read")
    return NOTHING
