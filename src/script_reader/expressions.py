"""Works out what an expression stands for, and records whatever it announces on the way."""
import ast

from stet import Condition, Operator

from . import blocks, building, calls, conditions, contents, inits, names, tables
from .flows import holders_of
from .symbols import (
    MAX_TEXT, UNKNOWN, Function, Instance, Items, Known, Named, is_row, known, text_of,
)

# A tuple that's built from itself in a loop could double each time.
MAX_NESTING = 4


class Cache:
    def __init__(self):
        self.literals = {}  # By a dictionary's node, its entries and its table.


def evaluate(trace, node):
    if node in trace.actions:
        trace.begin_work()
    match node:
        case None:
            return known(None)
        case ast.Constant(value):
            return known(value)
        case ast.UnaryOp(ast.USub(), ast.Constant(int(number) | float(number))):
            return known(-number)
        case ast.Name(name):
            return names.look_up(trace, name)
        case ast.Attribute(owner, name):
            holder = evaluate(trace, owner)
            if not isinstance(holder, contents.Dictionary):
                calls.follow_property(trace, node, holder, calls.Arguments())
            return attribute(trace, holder, name)
        case ast.Subscript(owner, key):
            return tables.subscript(trace, node, evaluate(trace, owner), evaluate(trace, key))
        case ast.Dict():
            return dictionary(trace, node)
        case ast.Tuple(items) | ast.List(items) | ast.Set(items):
            symbols = tuple(evaluate(trace, item) for item in items)
            is_spread = any(isinstance(item, ast.Starred) for item in items)
            if not symbols or is_spread or nesting_of(Items(symbols)) > MAX_NESTING:
                return contents.either(*symbols)  # An empty collection is only there to be filled.
            return Items(symbols, is_tuple=isinstance(node, ast.Tuple))
        case ast.JoinedStr(parts):
            return joined(trace, [evaluate(trace, part) for part in parts])
        case ast.FormattedValue(value, conversion, spec):
            symbol, has_format = evaluate(trace, value), conversion != -1 or spec is not None
            evaluate(trace, spec)
            if isinstance(symbol, Known) and not has_format:
                return known(str(symbol.value), symbol.is_row)
            return building.formatted(trace, symbol, has_format)
        case ast.BinOp(left, ast.Add(), right):
            sides = [evaluate(trace, left), evaluate(trace, right)]
            return contents.part_of(*sides) or joined(trace, sides)
        case ast.BinOp(left, ast.Sub(), right):
            sides = [evaluate(trace, left), evaluate(trace, right)]
            return building.joined(trace, sides, Operator.minus)
        case ast.UnaryOp(ast.Not(), operand):
            return conditions.negated(test(trace, operand))
        case ast.Compare(first, operators, rest):
            operands = [evaluate(trace, operand) for operand in [first, *rest]]
            links = zip(operands, operators, operands[1:])
            tests = [conditions.operation(trace, *link) for link in links]
            return conditions.combined(Condition.both, tests)
        case ast.BoolOp(ast.Or(), [value, ast.Dict([])]):
            symbol = evaluate(trace, value)
            return symbol if isinstance(symbol, contents.Dictionary) else UNKNOWN
        case ast.BoolOp(operator):
            condition, symbols = short_circuit(trace, node)
            if len(symbols) == 1:
                return symbols[0]
            choices = symbols if isinstance(operator, ast.Or) else symbols[-1:]
            return contents.either(*choices) or condition
        case ast.IfExp():
            return conditional(trace, node)
        case ast.ListComp() | ast.SetComp() | ast.DictComp() | ast.GeneratorExp():
            blocks.run_comprehension(trace, node)
            return UNKNOWN
        case ast.Await(value):
            return evaluate(trace, value)
        case ast.NamedExpr(target, value):
            symbol = evaluate(trace, value)
            assign(trace, target, symbol)
            return symbol
        case ast.Lambda():
            return function(trace, node)
        case ast.Call():
            return calls.evaluate_call(trace, node)

    for child in ast.iter_child_nodes(node):
        evaluate(trace, child)
    return UNKNOWN


def test(trace, node):
    if isinstance(node, ast.BoolOp):
        return short_circuit(trace, node)[0]
    return conditions.truth(trace, evaluate(trace, node))


def conditional(trace, node):
    condition, sides = test(trace, node.test), []
    trace.choose(
        condition,
        node.test,
        lambda: sides.append(evaluate(trace, node.body)),
        lambda: sides.append(evaluate(trace, node.orelse)),
    )
    if condition is conditions.ALWAYS or condition is conditions.NEVER:
        return sides[condition is conditions.NEVER]
    pieces = [building.piece(trace, side) for side in sides]
    return contents.either(*sides) or building.conditional(condition, node.test, *pieces)


def short_circuit(trace, node):
    """Returns the condition that an `and` or an `or` makes, and the symbols that it may give."""
    is_and = isinstance(node.op, ast.And)
    symbols, tests, skips = [], [], []
    for operand in node.values:
        symbols.append((test if isinstance(operand, ast.BoolOp) else evaluate)(trace, operand))
        tests.append(conditions.truth(trace, symbols[-1]))
        if operand is node.values[-1]:
            break
        failed = trace.branch(tests[-1], operand)
        if is_and:
            skips += failed
        else:
            skips += trace.leave()
            trace.land(failed)
    trace.land(skips)

    # A row may settle which of the operands it gives.
    goes_on, stops = conditions.settled(is_and), conditions.settled(not is_and)
    at = next((at for at, each in enumerate(tests) if each is not goes_on), -1)
    if tests[at] is stops or at in (-1, len(tests) - 1):
        symbols = [symbols[at]]
    return conditions.combined(Condition.both if is_and else Condition.either, tests), symbols


def dictionary(trace, node):
    """One that's all literals is only read once, since it may be met again for each row."""
    cache = trace.program.caches[Cache].literals
    if node in cache:
        return contents.Dictionary(trace, *cache[node])
    entries, items = contents.EMPTY, []
    for key_node, value in zip(node.keys, node.values):
        key, symbol = key_node and evaluate(trace, key_node), evaluate(trace, value)
        items.append((key, value, symbol))
        if key_node is None:
            entries = entries.updated(contents.entries_of(trace, symbol))
        else:
            entries = entries.with_key(text_of(key), symbol)
    table = tables.written_out(node, items)
    if all(map(is_literal, node.keys + node.values)):
        cache[node] = entries, table
    return contents.Dictionary(trace, entries, table)


def is_literal(node):
    is_tuple = isinstance(node, ast.Tuple)
    return all(map(is_literal, node.elts)) if is_tuple else isinstance(node, ast.Constant)


def attribute(trace, owner, name):
    if owner == Named("super", is_outside=True):
        return names.inherited(trace, name)
    if isinstance(owner, contents.Dictionary):
        return contents.read_key(trace, owner, name)
    return names.attribute(trace.program, trace.frame.scope, owner, name)


def joined(trace, symbols):
    texts = [text_of(symbol) for symbol in symbols]
    if None in texts:
        return building.joined(trace, symbols)
    is_too_long = sum(map(len, texts)) > MAX_TEXT
    return UNKNOWN if is_too_long else known("".join(texts), any(map(is_row, symbols)))


def nesting_of(symbol):
    return 1 + max(map(nesting_of, symbol.symbols), default=0) if isinstance(symbol, Items) else 0


def function(trace, node):
    frame = trace.frame if trace.frame.scope.is_function else None
    return Function(trace.index.scopes[node], frame)


def assign(trace, target, symbol):
    scope = trace.frame.scope
    if isinstance(target, (ast.Attribute, ast.Subscript)) or is_global(scope, target):
        trace.early_work = None
        contents.share(trace, symbol, holders_of(scope, target))
    match target:
        case ast.Name(name):
            trace.bind(name, symbol)
        case ast.Tuple(targets) | ast.List(targets) if is_row(symbol):
            for each, part in zip(targets, tables.unpack(trace, target, symbol)):
                assign(trace, each.value if isinstance(each, ast.Starred) else each, part)
        case ast.Tuple(targets) | ast.List(targets):
            fits = isinstance(symbol, Items) and len(symbol.symbols) == len(targets)
            for at, each in enumerate(targets):
                assign(trace, each, symbol.symbols[at] if fits else contents.part_of(symbol))
        case ast.Starred(rest):
            assign(trace, rest, contents.either(symbol))
        case ast.Attribute(owner, name):
            holder = evaluate(trace, owner)
            set_attribute(trace, holder, name, symbol)
            calls.follow_property(trace, target, holder, calls.Arguments([symbol]))
        case ast.Subscript(owner, key):
            holder, name = evaluate(trace, owner), text_of(evaluate(trace, key))
            if not isinstance(holder, Instance):
                set_attribute(trace, holder, name, symbol)


def is_global(scope, target):
    is_name = isinstance(target, ast.Name)
    return is_name and (not scope.is_function or target.id in scope.shared_names)


def set_attribute(trace, owner, name, symbol):
    if isinstance(owner, contents.Dictionary):
        contents.edit(trace, owner, contents.EMPTY.with_key(name, symbol))
    elif not isinstance(owner, Instance):
        contents.edit_untracked(trace, owner, name)
    elif owner is not owner.scope.any_instance:
        if trace.frame.scope.name == "__init__" and trace.index.attribute_stores[name] == 1:
            if not any(name in each.bindings for each in names.lineage(trace.program, owner.scope)):
                keep_attribute(trace, owner, name, names.lasting(trace.program, name, symbol))
                if isinstance(symbol, Function) and symbol.scope in trace.program.relevance:
                    trace.program.relevance.add(name)


def keep_attribute(trace, owner, name, symbol):
    """Each of several branches may set it once, so they have to agree."""
    is_sure = inits.sets_once(trace, owner, name) and owner.attributes.get(name, symbol) == symbol
    owner.attributes[name] = symbol if is_sure else UNKNOWN
