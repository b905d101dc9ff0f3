"""Turns statements into steps."""
import ast
from copy import copy

from stet import Operator

from . import blocks, building, contents, decorators, expressions, managers, plugins, rows, texts
from .symbols import UNKNOWN
from .syntax import last_name, start_of
from .trace import RESULT, Frame

OPERATORS = {ast.Add: Operator.plus, ast.Sub: Operator.minus}


class Cache:
    def __init__(self):
        self.effects = {}  # By node, whether it has any.


def run(trace, statements):
    starts = []
    for at, statement in enumerate(statements):
        if not trace.is_live:
            return
        if trace.is_handler:  # Only a handler has fields to look up.
            starts.append((at, trace.checkpoint()))
        if hasattr(statement, "col_offset"):  # Some are made up by the reader.
            trace.frame.at = start_of(statement)
        statement, trace.early_work = as_if(trace, statement), None
        if isinstance(statement, (ast.Expr, ast.Return)) and not is_docstring(statement):
            trace.actions.update(actions_in(trace, statement.value))
        elif is_work(trace, statement):
            trace.begin_work()
        try:
            run_one(trace, statement)
        except rows.Unpicked as need:
            so_far = statements[:at + 1]
            rows.write_again(trace, need, starts, lambda first: run(trace, so_far[first:]))


def as_if(trace, node):
    """Gives each side of a conditional name its own statement, since only one may need a row."""

    def with_name(part, name):
        part = copy(part)
        if isinstance(part, ast.Call):
            part.args = [name, *part.args[1:]]
        else:
            part.value = with_name(part.value, name)
        return part

    value = node.value if isinstance(node, (ast.Expr, ast.Return)) else None
    match value.value if isinstance(value, ast.Await) else value:
        case ast.Call(callee, [ast.IfExp(question, yes, no), *_]):
            if last_name(callee) in trace.index.verbs.announce:
                return ast.If(question, [with_name(node, yes)], [with_name(node, no)])
    return node


def actions_in(trace, node):
    """Returns the parts of a statement's expression that do more than test or turn away."""
    match node:
        case None | ast.Constant(None | False):
            return []
        case ast.IfExp(_, yes, no):
            return actions_in(trace, yes) + actions_in(trace, no)
        case ast.BoolOp(_, [*tests, last]):
            acting = [each for each in tests if has_effects(trace, each)]
            return [action for each in [*acting, last] for action in actions_in(trace, each)]
    return [node]


def is_docstring(node):
    return isinstance(node, ast.Expr) and isinstance(getattr(node.value, "value", None), str)


def is_work(trace, node):
    """Whether any other statement does more than look at the event and turn it away."""
    if isinstance(node, (ast.Assign, ast.AnnAssign)):
        return has_effects(trace, node)
    return isinstance(node, (ast.AugAssign, ast.Delete, ast.Pass))


def has_effects(trace, node):
    """A call such as `lower()` is left to be judged once its owner is known."""
    effects = trace.program.caches[Cache].effects
    if node not in effects:
        effects[node] = any(has_effect(trace, each) for each in ast.walk(node))
    if not effects[node]:
        trace.conversions.update(filter(texts.is_conversion, ast.walk(node)))
    return effects[node]


def has_effect(trace, node):
    match node:
        case ast.Name(name, ast.Store()):
            return name in trace.frame.scope.shared_names
        case ast.Call(ast.Attribute(_, "get" | "startswith" | "endswith")):
            return False
        case ast.Attribute(ctx=ast.Store()) | ast.Subscript(ctx=ast.Store()):
            return True
    return isinstance(node, (ast.Call, ast.Await)) and not texts.is_conversion(node)


def run_one(trace, node):
    match node:
        case ast.Assign(targets, value):
            symbol = expressions.evaluate(trace, value)
            for target in targets:
                expressions.assign(trace, target, symbol)
        case ast.AnnAssign(target, _, value) if value:
            expressions.assign(trace, target, expressions.evaluate(trace, value))
        case ast.AugAssign(target, operator, value):
            left, right = expressions.evaluate(trace, target), expressions.evaluate(trace, value)
            if isinstance(left, contents.Dictionary) and isinstance(operator, ast.BitOr):
                contents.edit(trace, left, contents.entries_of(trace, right))
            else:
                if isinstance(operator, ast.BitOr):
                    contents.edit_untracked(trace, left, None)
                sign = OPERATORS.get(type(operator))
                built = UNKNOWN if sign is None else building.joined(trace, [left, right], sign)
                expressions.assign(trace, target, built or contents.part_of(left, right))
        case ast.Delete(targets):
            for target in targets:
                expressions.assign(trace, target, UNKNOWN)
        case ast.Expr(value):
            expressions.evaluate(trace, value)
        case ast.Return(value):
            trace.bind(RESULT, expressions.evaluate(trace, value))
            trace.exits += trace.leave(ast.Return)
        case ast.Raise(error):
            expressions.evaluate(trace, error)
            trace.exits += trace.leave(ast.Raise)
        case ast.Break() | ast.Continue():
            trace.exits += trace.leave(type(node))
        case ast.If(question, body, orelse):
            condition = expressions.test(trace, question)
            trace.choose(condition, question, lambda: run(trace, body), lambda: run(trace, orelse))
        case ast.Assert(question):
            run_one(trace, ast.If(question, [], [ast.Raise()]))
        case ast.For() | ast.AsyncFor():
            blocks.run_for(trace, node)
        case ast.While():
            blocks.run_while(trace, node)
        case ast.Try() | ast.TryStar():
            blocks.run_try(trace, node)
        case ast.With() | ast.AsyncWith():
            managers.run_with(trace, node)
        case ast.Match():
            blocks.run_match(trace, node)
        case ast.FunctionDef() | ast.AsyncFunctionDef():
            defined = expressions.function(trace, node)
            decorators.apply(trace, node, defined)
            trace.bind(node.name, defined)
        case ast.ClassDef():
            outer, trace.frame = trace.frame, Frame(trace.index.scopes[node], trace.frame)
            run(trace, node.body)
            trace.frame = outer
            plugins.run_hooks(trace, node)
        case ast.expr():
            expressions.evaluate(trace, node)
