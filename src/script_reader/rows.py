"""Writes the statements that use a row once for each row, as an `if` and its `elif`s would be.

A statement that turns out to need a row raises Unpicked, and is then written again for each way.
A variable that the ways leave different holds a Choice, so that other statements are written once.
"""
from dataclasses import dataclass, replace

from stet import Comparison, Condition, Role, Split, Way

from . import checks, conditions, routes
from .symbols import MISSING, NOTHING, Choice, is_row
from .syntax import source_of

# Lookups of different keys multiply if one's rows are used among another's.
MAX_NESTED_WAYS = 40_000

UNREAD = object()  # Stands for the way of a lookup that's given up on.


@dataclass(eq=False)
class Lookup:
    table: object
    key: object  # The Term.
    key_node: object
    table_node: object

    def all_ways(self):
        return [*self.table.rows, MISSING]

    def condition(self, way):
        if way is MISSING:
            return Condition.negated(self.finds_a_row())
        return Condition.compared(self.key, Comparison.equal, self.table.term(way))

    def finds_a_row(self):
        return conditions.combined(Condition.either, [*map(self.condition, self.table.rows)])

    def note(self, way):
        """Says that the key takes this way, in the script's words."""
        if way is MISSING:
            return f"{source_of(self.key_node)} not in {source_of(self.table_node)}"
        return f"{source_of(self.key_node)} == {self.table.word(way)}"


class Unpicked(Exception):
    def __init__(self, lookup, is_late=False):
        self.lookup = lookup
        self.is_late = is_late  # An earlier statement has to be written again too.


def picks_of(trace, key):
    return [(lookup, way) for lookup, way in trace.tables.picks if lookup.key == key]


def open_ways(trace, lookup):
    """Returns the ways that the lookup may take here. One key has one value in every table."""
    picks = picks_of(trace, lookup.key)
    for _, way in picks:
        if way is not MISSING:
            return [way if way in lookup.table.rows else MISSING]
    possible = trace.route.ways_of(lookup).difference(*(other.table.rows for other, _ in picks))
    return [way for way in lookup.all_ways() if way in possible] or [MISSING]


def way_of(trace, lookup):
    ways = open_ways(trace, lookup)
    if len(ways) == 1:
        return ways[0]
    if can_split(trace):
        raise Unpicked(lookup)
    return UNREAD


def can_split(trace):
    """In a recursion, one call of a helper stands for all."""
    is_too_many = trace.tables.picks and trace.tables.nested_ways > MAX_NESTED_WAYS
    return trace.helpers.recursive_calls is None and not is_too_many and not trace.route.is_void


def picked(trace, symbol):
    """Returns what a variable or a dictionary holds on the way that's being written."""
    while isinstance(symbol, Choice):
        is_lone = len(symbol.by_way) == 1 and not picks_of(trace, symbol.lookup.key)
        if is_lone and can_split(trace):
            raise Unpicked(symbol.lookup)
        way = way_of(trace, symbol.lookup)
        if way is UNREAD:
            return NOTHING if trace.route.is_void else routes.blurred(symbol)
        if way not in symbol.by_way:  # It was never set on this way.
            note_failure(trace, symbol.lookup.key)
            trace.abort(f"not {symbol.lookup.note(way)}")
            return NOTHING
        symbol = symbol.by_way[way]
    return symbol


def insist_on_a_way(trace, before, result):
    """The steps since `before` are to be dropped, but the result may rest on a lookup in them."""
    if is_row(result) or result is conditions.ALWAYS or result is conditions.NEVER:
        for lookup in trace.route.ways:
            if trace.route.ways_of(lookup) != before.route.ways_of(lookup) and can_split(trace):
                raise Unpicked(lookup)


def attempt(trace, write):
    """Writes some steps that aren't a statement's."""
    before = trace.checkpoint()
    try:
        write()
    except Unpicked as need:
        write_again(trace, need, [(0, before)], lambda _: attempt(trace, write))


def write_again(trace, need, starts, write_from):
    """`starts` has the position and the checkpoint of each statement so far in a block."""
    while True:
        while need.is_late and starts and need.lookup in starts[-1][1].route.spent:
            starts.pop()
        if not starts:
            raise need
        first, before = starts[-1]
        trace.restore(before)
        try:
            return write_each_way(trace, need.lookup, lambda: write_from(first))
        except Unpicked as other:
            need = other


def write_each_way(trace, lookup, write):
    ways, before = open_ways(trace, lookup), trace.checkpoint()
    outer, done, does_matter = trace.tables.picks, [], False
    numbers, written, closed = {way: at for at, way in enumerate(lookup.table.rows)}, [], []
    trace.tables.nested_ways += len(ways) if outer else 0
    try:
        for way in ways:
            trace.tables.picks = (*outer, (lookup, way))
            others = trace.branch(lookup.condition(way), lookup.note(way), Role.row(None))
            if way is ways[-1]:  # No other way is left, so this only gives it its note.
                trace.land(others)
                others = []
            start, exit_count = len(trace.steps), len(trace.exits)
            trace.route = replace(trace.route, ways=trace.route.ways | {lookup: frozenset([way])})
            write()
            goes_on = trace.is_live and not trace.route.is_void
            exits = [each for each in trace.exits[exit_count:] if not each.route.is_void]
            does_matter |= bool(trace.announcements(start) or goes_on and exits)
            has_failed = (lookup, way) in trace.tables.failed_picks
            if has_failed and is_ruled_out(trace, before.route.found, lookup.key):
                closed.append(start - 1)
            else:
                failures = [each.at for each in exits if has_failed and trace.is_abort(each)]
                written.append(Way(numbers.get(way), start - 1, failures))
            note_found(trace, lookup, way, exits)
            done += trace.leave()
            trace.land(others)
    finally:
        trace.tables.picks = outer
    if written:
        close_ways(trace, closed, written[-1].at)
        list_ways(trace, lookup, written)
    else:  # The way around this lookup is the one that's ruled out.
        trace.tables.failed_picks.update(picks_of(trace, lookup.key)[-1:])
    trace.land(done)
    if closed and len(written) == 1:
        keep_lone_row(trace, lookup, before)

    # Each `if` would be counted by itself, though one lookup takes one row.
    if does_matter and lookup in before.route.spent and can_split(trace):
        raise Unpicked(lookup, is_late=True)
    spent = trace.route.spent - {lookup} | before.route.spent | ({lookup} if does_matter else set())
    trace.route = replace(trace.route, spent=spent)


def note_found(trace, lookup, way, exits):
    """An `in` that's settled by the way leaves no test behind, but has found its key even so."""
    if (lookup, way) in trace.tables.tested_picks and way is not MISSING:
        for each in [trace, *exits]:
            each.route = each.route.finding({lookup.key: frozenset([way])})


def note_failure(trace, key=None):
    """Blames the innermost pick of a missing key. With no key, a `get`'s None has been used."""
    picks = picks_of(trace, key) if key else [x for x in trace.tables.picks if x[1] is MISSING]
    if not trace.route.is_void:
        trace.tables.failed_picks.update(picks[-1:])


def is_ruled_out(trace, found, key):
    """Whether the findings leave the key no value, on the ways that are being written."""
    values = checks.values_of(trace, found, key)
    if values is None:
        return False
    for lookup, way in picks_of(trace, key):
        values = values.difference(lookup.table.rows) if way is MISSING else values & {way}
    return not values


def close_ways(trace, closed, last):
    """Skips the ways that would fail if a test hadn't ruled them out, so that they're no guard.

    Each way is given by the position of its branch. The last that's left becomes the `else`.
    """
    for at in closed:
        trace.skip(at, trace.steps[at]._0.otherwise)
    trace.change_branch(last, otherwise=last + 1)


def keep_lone_row(trace, lookup, before):
    """A row's uses have its note, even if a check has left no other row to tell it from."""
    for key in set(trace.writes[before.writes:]):
        if is_row(trace.values.get(key)):
            by_way = dict.fromkeys(trace.route.ways_of(lookup), trace.values[key])
            trace.values[key] = Choice(lookup, by_way)


def list_ways(trace, lookup, ways):
    """Lets the report say which of the ways get to a later step."""
    key, table = source_of(lookup.key_node), source_of(lookup.table_node)
    split = Split(key, table, [*map(lookup.table.word, lookup.table.rows)], ways, len(trace.steps))
    trace.change_branch(ways[0].at, role=Role.row(split))
