"""Writes out the steps of the scripts' own functions, in place of the calls to them."""
import ast

from stet import Base, Step, Warning

from . import blocks, conditions, contents, decorators, doubts, inits, rows, statements
from .scopes import Scope
from .symbols import UNKNOWN, Function, Generator, Instance, Items, Named, Unsure, known
from .trace import RESULT, Frame

# Helpers that each call the next one twice would take forever to write out call by call.
MAX_CALLS = 5000


class Recursion(Exception):
    def __init__(self, scope):
        self.scope = scope


def follow(trace, function, arguments):
    """Returns the call's result."""
    scope = function.scope
    if not is_worth_following(trace, function, arguments):
        inits.skip(trace, function, arguments)
        return UNKNOWN
    if trace.helpers.recursive_calls is not None:
        if scope in trace.helpers.recursive_calls:
            return UNKNOWN
        trace.helpers.recursive_calls.add(scope)
        return write_call(trace, function, arguments.blurred())
    if scope in trace.helpers.running:
        raise Recursion(scope)

    key = quiet_key(trace, function, arguments)
    if key in trace.helpers.quiet_calls:
        return trace.helpers.quiet_calls[key]

    trace.helpers.call_count += 1
    if trace.helpers.call_count > MAX_CALLS:
        return write_roughly(trace, function, arguments)

    before = trace.checkpoint()
    try:
        result = write_call(trace, function, arguments)
    except Recursion as recursion:
        if recursion.scope is not scope:
            raise
        trace.restore(before)
        result = write_recursion(trace, function, arguments)

    is_reusable = not function.frame and not isinstance(result, (contents.Dictionary, Instance))
    if is_reusable and not trace.has_effects_since(before):
        trace.helpers.quiet_calls[key] = result
    return result


def run_one_of(trace, callees, run):
    """Writes a choice among some callees, and returns the result that `run` gives for each.

    Each callee but the last gets a branch, its own steps and a jump to the end. The last callee's
    steps come after all of those, with no branch.
    """
    results, done = [], []
    for callee in callees[:-1]:
        name = callee.scope.full_name() if isinstance(callee, Function) else "another"
        others = trace.branch(conditions.OPAQUE, f"it calls {name}")
        results.append(run(callee))
        done += trace.leave()
        trace.land(others)
    results.append(run(callees[-1]))
    trace.land(done)
    return results


def is_worth_following(trace, function, arguments):
    """A function that can't reach the bus may still build contents, edit them or call back."""
    relevance, running = trace.program.relevance, trace.helpers.running
    if function.scope in relevance or not running or running[-1] in relevance:
        return True
    if function.frame:  # It can get at the variables around it.
        return True
    symbols = [*function.bound, *arguments.symbols(), *arguments.spreads]
    return any(may_matter(trace.program, each) for each in symbols)


def may_matter(program, argument):
    match argument:
        case Items(symbols):
            return any(may_matter(program, symbol) for symbol in symbols)
        case Named(name):
            return program.index.is_verb(name)
        case Scope(is_class=True):
            return argument.name in program.relevance
    return isinstance(argument, (contents.Dictionary, contents.Maybe, Function, Unsure))


def quiet_key(trace, function, arguments):
    """Identifies a call, so that helpers that call each other don't take exponential time."""

    def state(symbol):
        if not isinstance(symbol, contents.Dictionary):
            return symbol
        entries = contents.entries_of(trace, symbol)
        return entries, symbol.table if entries.base == Base.unreadable else None

    symbols = arguments.symbols() + arguments.spreads
    where = trace.tables.picks, trace.route.is_void
    return function, where, len(arguments.positional), *arguments.keywords, *map(state, symbols)


def write_recursion(trace, function, arguments):
    """Writes each function once, for any arguments, and lets it all repeat without limit."""
    before = trace.checkpoint()
    trace.helpers.recursive_calls = set()
    follow(trace, function, arguments)
    trace.helpers.recursive_calls = None
    if contents.loosen_changes(trace, before):  # Later calls see these changes, so start again.
        trace.restore(before)
        return write_recursion(trace, function, arguments)
    blocks.repeat_freely(trace, before)
    return UNKNOWN


def write_roughly(trace, function, arguments):
    start = len(trace.steps)
    write_recursion(trace, function, arguments)
    if trace.announcements(start):
        warn_of(trace, function, doubts.TOO_MANY_CALLS)
    return UNKNOWN


def warn_of(trace, function, message):
    trace.warnings.add(Warning(function.scope.place(function.scope.node), message))


def is_bare_generator(scope):
    """One that's decorated, as by `contextmanager`, is taken to run where it's called."""
    return scope.is_generator and not getattr(scope.node, "decorator_list", [])


def write_call(trace, function, arguments):
    before, edited_keys = trace.checkpoint(), set(trace.edited_keys)
    trace.helpers.running.append(function.scope)
    trace.enter(Frame(function.scope, function.frame))
    bind_arguments(trace, function.bound, arguments)
    refusals = decorators.write_guards(trace, function)
    result = run_body(trace)
    trace.land(refusals)
    result = rows.picked(trace, result)
    trace.helpers.running.pop()
    trace.frame = before.frame

    if trace.announcements(before.steps) or len(trace.listeners) > before.listeners:
        decorators.warn_of_wrappers(trace, function)
        if is_bare_generator(function.scope) and not trace.is_handler:
            warn_of(trace, function, doubts.WHEN_GENERATOR_RUNS)
    if not trace.announcements(before.steps):
        rows.insist_on_a_way(trace, before, result)
        is_ended_by_row = trace.route.is_void and not before.route.is_void
        trace.drop_steps(before)
        if trace.edited_keys != edited_keys or trace.received in trace.edited_since(before):
            trace.add(Step.work)
        if is_ended_by_row and not function.scope.is_generator:
            trace.abort(f"{function.scope.name}() returns")
    if not isinstance(result, Function):  # Only a closure needs the call's variables.
        kept = [key for key in trace.values if key in before.values or key is result]
        trace.values = {key: trace.values[key] for key in kept}
    if function.scope.is_generator:
        contents.loosen_changes(trace, before)  # It only runs as far as it's asked to.
        return Generator(function.scope)
    return result if function.scope.is_plain else UNKNOWN


def run_for_any_object(trace):
    """Runs the current module or function, as if outside code had called it."""
    scope = trace.frame.scope
    if scope.takes_self():
        bind_arguments(trace, [scope.parent.any_instance], None)
    run_body(trace)


def run_body(trace):
    """Runs the body of the current module or function, and returns its result or a Choice."""
    start = len(trace.steps)
    statements.run(trace, trace.frame.scope.statements())
    trace.bind(RESULT, known(None))
    trace.land(trace.take_exits(start, ast.Return))
    return trace.values[trace.frame, RESULT] if trace.is_live else UNKNOWN


def bind_arguments(trace, bound, arguments):
    scope = trace.frame.scope
    positional, defaults = scope.parameters()
    given = [*bound, *(arguments.positional if arguments else [])]
    if arguments:
        spread = [each for one in arguments.spreads for each in contents.values_in(trace, one)]
        stray = contents.either(contents.part_of(*arguments.spreads), *spread)
        for name in scope.parameter_names:
            is_default = name in defaults and not arguments.spreads
            trace.bind(name, contents.default_of(defaults[name]) if is_default else stray)
        if scope.node.args.vararg:
            trace.bind(scope.node.args.vararg.arg, contents.either(stray, *given[len(positional):]))

        # Any of a spread's keys may have gone to a named parameter instead.
        named = positional + [parameter.arg for parameter in scope.node.args.kwonlyargs]
        rest = contents.UNREADABLE if arguments.spreads else contents.EMPTY
        for name, symbol in arguments.keywords.items():
            if name in named:
                trace.bind(name, symbol)
            else:
                rest = rest.with_key(name, symbol)
        if scope.node.args.kwarg:
            trace.bind(scope.node.args.kwarg.arg, contents.Dictionary(trace, rest))

    for name, symbol in zip(positional, given):
        trace.bind(name, symbol)
