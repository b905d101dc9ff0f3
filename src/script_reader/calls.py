"""Reads a call."""
import ast
import builtins
import io
from dataclasses import dataclass, field, replace

from stet import Base, Field, Step

from . import (
    bus, callbacks, chosen, conditions, contents, doubts, expressions, helpers, names, namesakes,
    plugins, rows, statements, tables, texts, unsure,
)
from .flows import holders_of, items_of
from .scopes import Scope
from .symbols import (
    NOTHING, UNKNOWN, AnyHeir, Function, Instance, Items, Known, Named, Range, Unsure, is_row,
    known, text_of,
)
from .syntax import MUTATORS, last_name

BUILT_IN_METHODS = {name for kind in (dict, list, set, str, io.TextIOBase) for name in dir(kind)}


@dataclass
class Arguments:
    positional: list = field(default_factory=list)
    keywords: dict = field(default_factory=dict)
    spreads: list = field(default_factory=list)  # Each `**x`, and whatever has no known position.

    def symbols(self):
        return [*self.positional, *self.keywords.values()]

    def blurred(self):
        """Returns arguments of which nothing is known, except that they may be these."""
        return Arguments(spreads=[contents.either(*self.symbols(), *self.spreads)])


def evaluate_call(trace, node):
    """Reads a call in five stages, whose order matters."""
    # As in Python, the callee is evaluated before the arguments. Either may write steps.
    is_method = isinstance(node.func, ast.Attribute)
    start = expressions.evaluate(trace, node.func.value if is_method else node.func)
    owner, callee = owner_and_callee(trace, node.func, start)
    arguments = evaluate_arguments(trace, node)

    # These hold for every call, so they come before any return.
    note_effects(trace, node, owner, arguments)

    # These methods are understood, so they return before anything is doubted.
    if isinstance(owner, contents.Dictionary) and hasattr(dict, node.func.attr):
        return call_dictionary_method(trace, node, owner, arguments)
    if last_name(node.func) in conditions.AFFIX_TESTS and len(arguments.positional) == 1:
        comparison = conditions.AFFIX_TESTS[last_name(node.func)]
        return conditions.compared_to_any(trace, owner, comparison, arguments.positional[0])

    # The doubts are about the callee as it was found, before its name stands in for it.
    note_doubts(trace, node, owner, callee)
    if slot := callbacks.slot_of_timer(trace, node, callee):
        functions = callbacks.functions_in(trace, slot, arguments)
        arguments = callbacks.with_function_named(trace, slot, functions, arguments)
        callbacks.warn_if_chosen(trace, node, slot, functions)

    # The call itself. Even `lower()` is followed first, since it may be the scripts' own method.
    before_task = trace.checkpoint() if is_task(trace.index, node) else None
    result = call(trace, node, as_called(trace, node.func, owner, callee), arguments)
    if before_task:
        let_run_later(trace, before_task)
    if texts.is_conversion(node):
        return texts.convert(trace, node, owner) or result
    return result


def owner_and_callee(trace, node, start):
    """`start` is the symbol for a method's owner, or else for the whole of the callee's node."""
    if isinstance(node, ast.Attribute):
        callee = expressions.attribute(trace, start, node.attr)  # This may have to pick a row.
        return start, UNKNOWN if isinstance(start, contents.Dictionary) else callee
    if last_name(node) == "cls" and isinstance(start, Instance):  # An object stands for its class.
        is_any = start is start.scope.any_instance
        has_heirs = is_any and len(names.heirs(trace.program, start.scope)) > 1
        return UNKNOWN, AnyHeir(start.scope) if has_heirs else start.scope
    return UNKNOWN, start


def note_effects(trace, node, owner, arguments):
    if statements.has_effect(trace, node):
        trace.early_work = None
    if isinstance(node.func, ast.Attribute) and node.func.attr in MUTATORS:
        for kept in arguments.positional[-1:]:
            contents.share(trace, kept, items_of(holders_of(trace.frame.scope, node.func.value)))
        if isinstance(owner, Field) or hasattr(dict, node.func.attr):
            contents.edit_untracked(trace, owner, None)


def call_dictionary_method(trace, node, owner, arguments):
    # A lone parameter may be one of the scripts' objects, with its own `update` or `clear`.
    if isinstance(contents.entries_of(trace, owner).base, Base.parameter):
        call_unknown(trace, node, Named(node.func.attr), arguments)
    if node.func.attr == "get":
        return tables.get(trace, node, owner, arguments)
    return contents.call_method(trace, owner, node.func.attr, arguments)


def note_doubts(trace, node, owner, callee):
    """A callee that can't be told may make a plugin in setup code, or use the bus in a handler."""
    if callee is NOTHING:
        rows.note_failure(trace)
    if not trace.is_handler:
        plugins.note_call(trace, node, callee)
    elif chosen.is_chosen(trace, node.func, owner, callee):
        trace.warn(node, doubts.WHICH_FUNCTION)


def is_task(index, node):
    return last_name(node.func) in index.coroutines and node not in index.awaited


def let_run_later(trace, before):
    """A task that raises doesn't end its maker, and there's no telling when it changes things."""
    trace.land(trace.take_exits(before.steps, ast.Raise))
    contents.loosen_changes(trace, before)


def as_called(trace, node, owner, callee):
    """Returns the callee, or what's known of it by its name."""
    if callee == Named(last_name(node)) and has_known_class(trace, node, owner):
        return replace(callee, has_known_class=True)
    return callee or Named(last_name(node), is_outside=isinstance(node, ast.Name))


def has_known_class(trace, method, owner):
    match owner:
        case Instance():
            return owner.made_at is not None
        case Scope() | Items() | Known() | Named("super"):
            return True
    return is_built_in(trace, getattr(method, "value", None))  # As in `dict.update(self)`.


def evaluate_arguments(trace, node):
    arguments = Arguments()
    for argument in node.args:
        if isinstance(argument, ast.Starred):
            symbol = expressions.evaluate(trace, argument.value)
            if is_row(symbol) and isinstance(symbol, Items) and not arguments.spreads:
                arguments.positional += symbol.symbols
            else:
                arguments.spreads.append(contents.part_of(symbol))
        elif arguments.spreads:  # Positions aren't known after a `*x`.
            arguments.spreads.append(contents.either(expressions.evaluate(trace, argument)))
        else:
            arguments.positional.append(evaluate_argument(trace, argument))
    for keyword in node.keywords:
        symbol = evaluate_argument(trace, keyword.value)
        if keyword.arg:
            arguments.keywords[keyword.arg] = symbol
        else:
            arguments.spreads.append(symbol)
    return arguments


def evaluate_argument(trace, node):
    """One of Python's own functions is still a library's when a helper gives it to a timer."""
    symbol = expressions.evaluate(trace, node)
    if symbol is UNKNOWN and is_built_in(trace, node):
        return Named(node.id, is_outside=True)
    return symbol


def is_built_in(trace, node):
    if not isinstance(node, ast.Name) or not hasattr(builtins, node.id):
        return False
    holder = trace.frame.scope.holder_of(node.id)
    return node.id not in holder.bindings and node.id not in holder.shared_names


def call(trace, node, callee, arguments):
    verb = bus.verb_of(trace.program, callee)
    if trace.index.is_verb(verb) and bus.may_be_a_helper(trace.program, callee):
        trace.warn(node, doubts.whose(verb))
    if verb in trace.index.verbs.announce:
        return bus.announce(trace, node, arguments)
    if verb in trace.index.verbs.subscribe:
        return bus.subscribe(trace, node, verb, arguments)
    match callee:
        case Unsure():
            return unsure.call(trace, node, callee, arguments)
        case bus.Subscriber() if arguments.positional:
            return bus.attach(trace, callee, arguments.positional[0])
        case Named("super"):
            return callee
        case Named("range") if not arguments.spreads:
            return range_of(arguments.positional)
        case Named("setattr") if len(arguments.positional) == 3:
            owner, name, symbol = arguments.positional
            return expressions.set_attribute(trace, owner, text_of(name), symbol)
        case Named("dict"):
            entries = contents.gather(trace, arguments.positional, arguments)
            items = [(known(name), None, symbol) for name, symbol in arguments.keywords.items()]
            is_written_out = not arguments.positional and not arguments.spreads
            table = tables.written_out(node, items) if is_written_out else None
            return contents.Dictionary(trace, entries, table)
        case Function() if callee.overrides:
            return follow_replaceable(trace, callee, arguments)
        case Function():
            return helpers.follow(trace, callee, arguments)
        case Instance():
            return call(trace, node, expressions.attribute(trace, callee, "__call__"), arguments)
        case Scope(is_class=True):
            trace.plugins.made.add(callee)
            return set_up(trace, node, Instance(callee, node), arguments)
        case AnyHeir(scope):
            if isinstance(expressions.attribute(trace, scope, "__init__"), Function):
                trace.plugins.made.update(names.heirs(trace.program, scope))
            return set_up(trace, node, scope.any_instance, arguments)
    return call_unknown(trace, node, callee, arguments)


def set_up(trace, node, instance, arguments):
    call(trace, node, expressions.attribute(trace, instance, "__init__"), arguments)
    call(trace, node, expressions.attribute(trace, instance, "__post_init__"), Arguments())
    return instance


def call_unknown(trace, node, callee, arguments):
    # A method often wraps a library's method of the same name, and that isn't recursion.
    namesakes.note(trace, node, callee)
    running = [trace.frame.scope, *trace.helpers.running]
    methods = [one for one in names.candidates(trace.program, callee) if one.scope not in running]
    earlier, trace.visited = trace.visited, set()
    try:
        if len(methods) == 1 or any(method.scope in trace.program.relevance for method in methods):
            follow_guess(trace, node, methods, arguments)
        elif contents.dictionaries_in(*arguments.symbols()) and has_override(trace, methods):
            follow_one_of(trace, methods, arguments)  # Any of them may change the dictionary.

        # It may be a library's method after all, which calls what the scripts' own doesn't.
        name = callee.name if isinstance(callee, Named) else None
        callbacks.follow(trace, node, name, arguments, already_followed=set(trace.visited))
    finally:
        earlier |= trace.visited
        trace.visited = earlier
    return contents.part_of(*arguments.symbols())


def has_override(trace, methods):
    return any(names.is_replaced(trace.program, x.scope.parent, x.scope.name) for x in methods)


def follow_property(trace, node, owner, arguments):
    """Reading or setting a property is a call too. A setter is given its value."""
    methods = names.candidates(trace.program, Named(node.attr))
    is_wanted = Scope.is_setter if arguments.positional else Scope.is_getter
    methods = [method for method in methods if is_wanted(method.scope)]
    if methods and isinstance(owner, Instance):
        is_exact = owner is not owner.scope.any_instance
        if is_exact or not names.is_replaced(trace.program, owner.scope, node.attr):
            classes = names.lineage(trace.program, owner.scope)
            methods = [method for method in methods if method.scope.parent in classes]
    if not arguments.positional:
        methods = [method for method in methods if method.scope in trace.program.relevance]
    if methods:
        follow_guess(trace, node, methods, arguments)


def follow_guess(trace, node, methods, arguments):
    """Follows the methods with the right name. Doubtful guesses multiply, so they don't nest."""
    name = methods[0].scope.name
    if trace.helpers.guesses and (len(methods) > 1 or name in BUILT_IN_METHODS):
        if any(method.scope in trace.program.relevance for method in methods):
            trace.warn(node, doubts.whose(name))
        return
    trace.helpers.guesses += 1
    try:
        follow_one_of(trace, methods, arguments)
    finally:
        trace.helpers.guesses -= 1


def follow_one_of(trace, methods, arguments):
    return helpers.run_one_of(trace, methods, lambda each: helpers.follow(trace, each, arguments))


def follow_replaceable(trace, method, arguments):
    """Follows a method and its overrides.

    Overrides that can't use the bus or leave early only cast doubt on values, and are no guard. So
    their steps, which run_one_of writes before the method's own, are skipped.
    """
    start, exit_count, is_live = len(trace.steps), len(trace.exits), trace.is_live
    body_starts = []

    def follow(each):
        body_starts.append(len(trace.steps))
        return helpers.follow(trace, each, arguments)

    results = helpers.run_one_of(trace, [*method.overrides, method], follow)
    is_quiet = not any(each.scope in trace.program.relevance for each in method.overrides)
    if is_live and is_quiet and len(trace.exits) == exit_count:
        own_start = body_starts[-1]
        skipped = trace.steps[start:own_start]
        if not any(isinstance(step, Step.announce) for step in skipped):
            trace.skip(start, own_start)
            if Step.work in skipped:
                trace.add(Step.work)
    return contents.agreed(results)


def range_of(limits):
    match limits:
        case [Known(int(stop))]:
            return Range(max(stop, 0))
        case [Known(int(start)), Known(int(stop))]:
            return Range(max(stop - start, 0))
    return UNKNOWN
