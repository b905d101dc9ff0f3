"""What the lookups in tables say about one route through a handler, and where routes meet.

A lookup's ways are its table's keys, and MISSING.
"""
from dataclasses import dataclass, field, replace

from . import checks
from .contents import Entries, either
from .symbols import NOTHING, Choice, is_row, leaves_of


@dataclass(frozen=True)
class Route:
    is_void: bool = False  # A row rules this code out. It's still written, to list its events.
    ways: dict = field(default_factory=dict)  # By lookup, those that can lead here, if it's known.
    spent: frozenset = frozenset()  # The lookups whose ways have differed in what gets announced.
    found: dict = field(default_factory=dict)  # What its tests have found. See checks.py.

    def ways_of(self, lookup):
        return self.ways.get(lookup) or frozenset(lookup.all_ways())

    def finding(self, found):
        return replace(self, found=checks.both(self.found, found)) if found else self


def meet(first_route, first, second_route, second):
    """Returns the route, and what's known of the variables, after either of two routes."""
    route, parting = first_route, None
    if first_route.ways is not second_route.ways or first_route.spent != second_route.spent:
        route, parting = joined(first_route, second_route)
    if first_route.found is not second_route.found:
        route = replace(route, found=checks.either(first_route.found, second_route.found))
    values = first | second
    for key, symbol in first.items():
        if symbol is values[key]:
            continue
        if parting and (symbol != values[key] or is_row(symbol)):
            mine = spread(symbol, parting, first_route)
            values[key] = Choice(parting, mine | spread(values[key], parting, second_route))
        elif route.is_void and (is_row(symbol) or is_row(values[key])):
            values[key] = NOTHING  # It's never used, so it needn't be reported as unknown.
        elif symbol != values[key]:
            values[key] = blurred(symbol, values[key])
    return route, values


def joined(first, second):
    """Also returns a lookup whose way tells the two routes apart, if there is one."""
    ways, parted, parting = {}, set(), None
    for lookup in first.ways | second.ways:
        mine, theirs = first.ways.get(lookup), second.ways.get(lookup)
        if mine and theirs:
            ways[lookup] = mine if mine is theirs else mine | theirs
            if not parting and mine.isdisjoint(theirs):
                parting = lookup
        if mine is not theirs and first.ways_of(lookup) != second.ways_of(lookup):
            parted.add(lookup)
    return replace(first, ways=ways, spent=first.spent | second.spent | parted), parting


def spread(symbol, lookup, route):
    """Returns the symbol for each of the ways that can lead along the route."""
    ways = route.ways[lookup]
    if isinstance(symbol, Choice) and symbol.lookup is lookup:
        return {way: symbol.by_way[way] for way in ways if way in symbol.by_way}
    return dict.fromkeys(ways, symbol)


def blurred(*symbols):
    """Returns what's known of a variable or a dictionary that holds any of these."""
    first, *others = [each for symbol in symbols for each in leaves_of(symbol)]
    if not isinstance(first, Entries):
        return either(first, *others)
    for other in others:
        first = first.merged(other)
    return first
