"""Reads a call of something that could come from either of two scripts."""
from . import bus, calls, contents, doubts, helpers, names
from .layout import path_of
from .scopes import Scope
from .symbols import UNKNOWN, Function, Named, one_of, options_of
from .syntax import last_name


class Cache:
    def __init__(self):
        self.loose_modules = None


def call(trace, node, callee, arguments):
    """Tries each option. If any of them uses the bus, none is followed and the call is reported."""
    by_name = Named(last_name(getattr(node, "func", node)), is_outside=True)
    options = [each or by_name for each in callee.options]
    if alike := as_one(trace.program, options):
        return calls.call(trace, node, alike, arguments)

    before, visited, warnings = trace.checkpoint(), set(trace.visited), len(trace.warnings)
    results = helpers.run_one_of(trace, options, lambda x: calls.call(trace, node, x, arguments))
    subscribes = len(trace.listeners) > before.listeners or trace.unattached != before.unattached
    if not (trace.announcements(before.steps) or subscribes or len(trace.warnings) > warnings):
        return contents.either(*results) or one_of(results)

    trace.restore(before)
    trace.visited = visited
    trace.warn(node, doubts.WHICH_FUNCTION)
    method = next((x for x in options if isinstance(x, Named) and not x.is_outside), UNKNOWN)
    return calls.call(trace, node, method, arguments)


def as_one(program, options):
    """Returns a callee for them all, if they're only known by one name, or are all the bus's."""
    verbs = {bus.verb_of(program, each) for each in options}
    if None in verbs or len(verbs) > 1 and not verbs <= set(program.index.verbs.announce):
        return None
    is_own = any(isinstance(each, Named) and not each.is_outside for each in options)
    return Named(min(verbs), is_outside=not is_own)


def attribute_of_unknown(program, name):
    """An unknown object may be any script that's used as a value, as in `backend = mac`."""
    holders = [x for x in program.index.definers.get(name, []) if x in loose_modules(program)]
    found = [names.constant(program, each, name) for each in holders]
    return one_of([Named(name), *(each for each in found if may_use_bus(program, each))])


def may_use_bus(program, symbol):
    if isinstance(symbol, Function):
        return symbol.scope in program.relevance
    return isinstance(symbol, Scope) and symbol.name in program.relevance


def loose_modules(program):
    cache = program.caches[Cache]
    if cache.loose_modules is None:
        cache.loose_modules = set()  # Nothing more is known while they're being found.
        symbols = [each for symbol in imports_as_values(program) for each in options_of(symbol)]
        cache.loose_modules = {each for each in symbols if each in program.index.modules}
    return cache.loose_modules


def imports_as_values(program):
    index = program.index
    looked_into = {
        call.args[0]
        for callee, call in index.calls.items()
        if call.args and last_name(callee) in ("getattr", "hasattr", "vars", "dir", "getmembers")
    }
    spellings = {name for each in index.modules for name in path_of(each.file)[-1:]}
    for scope in index.scopes.values():
        spellings |= scope.imported_names
        for name in scope.imported_names & scope.shared_names:  # As with `global backend`.
            yield from (names.bound_to(program, scope, name, x) for x in scope.bindings[name])
    for name in sorted(spellings):
        for scope, node in index.uses.get(name, []):
            if not (node in index.mere_mentions or node in index.calls or node in looked_into):
                yield names.named_by(program, scope, node)
