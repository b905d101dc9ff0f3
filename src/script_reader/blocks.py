"""Turns loops, `try` and `match` into steps that only jump forward."""
import ast

from stet import Comparison, Condition, Step, Warning

from . import conditions, contents, doubts, expressions, plugins, statements
from .symbols import UNKNOWN, Items, Range, known, text_of
from .syntax import bindings_in, source_of

MAX_TIMES = 2**63 - 1  # The most that an Announcement can hold.


def run_for(trace, node):
    items = expressions.evaluate(trace, node.iter)
    is_short = items == Range(1) or isinstance(items, Items) and len(items.symbols) == 1
    outer = trace.short_loops
    trace.short_loops = outer | {node} if is_short else outer - {node}
    try:
        loop_over(trace, node, items)
    finally:
        trace.short_loops = outer


def loop_over(trace, node, items):
    if isinstance(items, Items):
        return unroll(trace, node, items.symbols)
    if items == Range(0):
        return unroll(trace, node, [])

    def begin_round():
        if isinstance(items, Range):
            return []
        expressions.assign(trace, node.target, contents.part_of(items))
        return trace.branch(Condition.has_items, f"{source_of(node.iter)} has items")

    run_loop(trace, node, begin_round, items.size if isinstance(items, Range) else None)


def run_while(trace, node):
    run_loop(trace, node, lambda: trace.branch(expressions.test(trace, node.test), node.test), None)


def unroll(trace, node, symbols):
    start = len(trace.steps)
    for symbol in symbols:
        expressions.assign(trace, node.target, symbol)
        statements.run(trace, node.body)
        trace.land(trace.take_exits(start, ast.Continue))
    breaks = trace.take_exits(start, ast.Break)
    statements.run(trace, node.orelse)
    trace.land(breaks)


def run_loop(trace, node, begin_round, times):
    """Writes one round that stands for all of them. `times` is None if it isn't known."""
    for name, _ in bindings_in([node]):
        trace.bind(name, UNKNOWN)
    before, start = trace.checkpoint(), len(trace.steps)
    finished = begin_round()
    statements.run(trace, node.body)
    if edited := trace.edited_since(before):  # Later rounds see these changes, so start again.
        trace.restore(before)
        trace.forget(edited)
        finished = begin_round()
        statements.run(trace, node.body)
    trace.land(trace.take_exits(start, ast.Continue))
    if goes_round_after_announcing(trace, start):
        repeat(trace, start, times)
    warn_of_subscriptions(trace, before)
    plugins.note_loop(trace, before)

    breaks = trace.take_exits(start, ast.Break)
    if breaks and node.orelse:  # A later round may break, and so skip the else.
        breaks += trace.branch(conditions.OPAQUE, "the loop runs to its end")
    trace.land(finished)
    statements.run(trace, node.orelse)
    trace.land(breaks)


def goes_round_after_announcing(trace, start):
    """It doesn't if each announcement is followed by a break or a return, as in a search."""
    following = set()
    for at, step in enumerate(trace.steps[start:], start):
        if at in following or isinstance(step, Step.announce):
            match step:
                case Step.jump(to):
                    following.add(to)
                case Step.branch(branch):
                    following |= {at + 1, branch.otherwise}
                case _:
                    following.add(at + 1)
    return len(trace.steps) in following


def repeat(trace, start, times):
    """Multiplies the announcements since step `start`."""
    for at, step in enumerate(trace.steps[start:], start):
        match step:
            case Step.announce(each) if each.times:
                total = each.times * times if times and each.times * times <= MAX_TIMES else None
                trace.steps[at] = Step.announce(each._replace(times=total))


def warn_of_subscriptions(trace, before):
    for listener in trace.listeners[before.listeners:]:
        trace.warnings.add(Warning(listener.subscriber.place, doubts.ON_EACH_ROUND))


def repeat_freely(trace, before):
    """Lets all that's been done since the checkpoint happen any number of times."""
    repeat(trace, before.steps, None)
    warn_of_subscriptions(trace, before)
    plugins.note_loop(trace, before)


def run_comprehension(trace, node):
    body = [node.key, node.value] if isinstance(node, ast.DictComp) else [node.elt]
    for generator in reversed(node.generators):
        for question in reversed(generator.ifs):
            body = [ast.If(question, body, [])]
        body = [ast.For(generator.target, generator.iter, body, [])]

    # Its targets are its own variables, and hide the function's only while it runs.
    keys = [(trace.frame, name) for name, _ in bindings_in([g.target for g in node.generators])]
    hidden = {key: trace.values[key] for key in keys if key in trace.values}
    statements.run(trace, body)
    trace.values.update(hidden)


def run_try(trace, node):
    """Any line may raise. The worst case is the last one, after all else has been announced."""
    start, writes = len(trace.steps), len(trace.writes)
    statements.run(trace, node.body)
    caught = []
    if node.handlers:
        caught += trace.take_exits(start, ast.Raise)
        source = f"the try at line {node.lineno} succeeds"
        on_each_exit(trace, start, lambda: caught.extend(trace.branch(conditions.OPAQUE, source)))
    in_doubt = trace.writes[writes:]
    statements.run(trace, node.orelse)
    done = trace.leave()

    trace.land(caught)
    trace.forget(in_doubt)
    for clause in node.handlers:
        source = f"the except at line {clause.lineno} matches"
        others = trace.branch(conditions.OPAQUE, source) if clause is not node.handlers[-1] else []
        if clause.name:
            trace.bind(clause.name, UNKNOWN)
        statements.run(trace, clause.body)
        done += trace.leave()
        trace.land(others)
    trace.land(done)

    def finish():
        trace.forget(trace.writes[writes:])
        statements.run(trace, node.finalbody)

    if node.finalbody:
        on_each_exit(trace, start, finish)


def on_each_exit(trace, start, write_steps):
    """Puts some steps on every way out of the code since step `start`."""
    kinds = (ast.Return, ast.Raise, ast.Break, ast.Continue)
    early_exits = {kind: trace.take_exits(start, kind) for kind in kinds}
    write_steps()
    done = trace.leave()
    for kind, exits in early_exits.items():
        trace.land(exits)
        write_steps()
        trace.exits += trace.leave(kind)
    trace.land(done)


def run_match(trace, node):
    subject, done = expressions.evaluate(trace, node.subject), []
    for case in node.cases:
        for name, _ in bindings_in([case.pattern]):
            trace.bind(name, UNKNOWN)
        source = f"{source_of(node.subject)} matches {source_of(case.pattern)}"
        failed = trace.branch(matches(trace, subject, case.pattern), source)
        if case.guard:
            failed += trace.branch(expressions.test(trace, case.guard), case.guard)
        statements.run(trace, case.body)
        done += trace.leave()
        trace.land(failed)
    trace.land(done)


def matches(trace, subject, pattern):
    match pattern:
        case ast.MatchValue(value):
            wanted = expressions.evaluate(trace, value)
            return conditions.compared(trace, subject, Comparison.equal, wanted)
        case ast.MatchSingleton(value):
            return conditions.compared(trace, subject, Comparison.same, known(value))
        case ast.MatchOr(patterns):
            tests = [matches(trace, subject, each) for each in patterns]
            return conditions.combined(Condition.either, tests)
        case ast.MatchAs(None):
            return conditions.truth(trace, known(True))
        case ast.MatchAs(inner):
            return matches(trace, subject, inner)
        case ast.MatchMapping([_, *_] as keys, patterns):
            tests = []
            for key, inner in zip(keys, patterns):
                name = expressions.evaluate(trace, key)
                field = contents.read_key(trace, subject, text_of(name))
                tests += [conditions.membership(trace, name, subject), matches(trace, field, inner)]
            return conditions.combined(Condition.both, tests)
    return conditions.OPAQUE
