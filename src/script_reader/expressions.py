"""Works out what an expression stands for, and records whatever it announces on the way."""
import ast

from . import calls, contents, names
from .symbols import UNKNOWN, Function, Items, Known, known, text_of


def evaluate(trace, node):
    match node:
        case None:
            return known(None)
        case ast.Constant(value):
            return known(value)
        case ast.UnaryOp(ast.USub(), ast.Constant(int(number) | float(number))):
            return known(-number)
        case ast.Name(name):
            return names.look_up(trace, name)
        case ast.Attribute(owner, name):
            return attribute(trace, evaluate(trace, owner), name)
        case ast.Subscript(owner, key):
            return contents.read_key(trace, evaluate(trace, owner), text_of(evaluate(trace, key)))
        case ast.Dict(keys, values):
            return dictionary(trace, keys, values)
        case ast.Tuple(items) | ast.List(items) | ast.Set(items):
            symbols = tuple(evaluate(trace, item) for item in items)
            is_spread = any(isinstance(item, ast.Starred) for item in items)
            # An empty collection is only there to be filled.
            return Items(symbols) if symbols and not is_spread else UNKNOWN
        case ast.JoinedStr(parts):
            return joined([evaluate(trace, part) for part in parts])
        case ast.FormattedValue(value, -1, None):
            symbol = evaluate(trace, value)
            return known(str(symbol.value)) if isinstance(symbol, Known) else UNKNOWN
        case ast.BinOp(left, ast.Add(), right):
            return joined([evaluate(trace, left), evaluate(trace, right)])
        case ast.Await(value):
            return evaluate(trace, value)
        case ast.NamedExpr(target, value):
            symbol = evaluate(trace, value)
            assign(trace, target, symbol)
            return symbol
        case ast.Lambda():
            return function(trace, node)
        case ast.Call():
            return calls.evaluate_call(trace, node)

    for child in ast.iter_child_nodes(node):
        evaluate(trace, child)
    return UNKNOWN


def dictionary(trace, keys, values):
    entries = contents.EMPTY
    for key, value in zip(keys, values):
        if key is None:
            entries = entries.updated(contents.entries_of(trace, evaluate(trace, value)))
        else:
            entries = entries.with_key(text_of(evaluate(trace, key)), evaluate(trace, value))
    return contents.Dictionary(trace, entries)


def attribute(trace, owner, name):
    if isinstance(owner, contents.Dictionary):
        return contents.read_key(trace, owner, name)
    return names.attribute(trace.program, trace.frame.scope, owner, name)


def joined(symbols):
    texts = [text_of(symbol) for symbol in symbols]
    return UNKNOWN if None in texts else known("".join(texts))


def function(trace, node):
    frame = trace.frame if trace.frame.scope.is_function else None
    return Function(trace.program.scopes[node], frame)


def assign(trace, target, symbol):
    match target:
        case ast.Name(name):
            names.bind(trace, name, symbol)
        case ast.Tuple(targets) | ast.List(targets):
            fits = isinstance(symbol, Items) and len(symbol.symbols) == len(targets)
            for at, each in enumerate(targets):
                assign(trace, each, symbol.symbols[at] if fits else UNKNOWN)
        case ast.Starred(rest):
            assign(trace, rest, UNKNOWN)
