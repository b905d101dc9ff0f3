"""Turns a `with` block into steps."""
import ast

from . import blocks, calls, doubts, expressions, statements
from .symbols import UNKNOWN, Function, Generator, Instance
from .syntax import body_of, last_name, own_nodes

METHODS = {ast.With: ("__enter__", "__exit__"), ast.AsyncWith: ("__aenter__", "__aexit__")}


def run_with(trace, node):
    item, *others = node.items
    body = [ast.copy_location(type(node)(others, node.body), node)] if others else node.body
    manager = expressions.evaluate(trace, item.context_expr)
    maker = last_name(getattr(item.context_expr, "func", None))
    enter, leave = [own_method(trace, manager, name) for name in METHODS[type(node)]]
    is_from_library = maker and maker not in trace.index.defined_names
    if not isinstance(manager, (Instance, Generator)) and not is_from_library:
        warn_if_it_may_announce(trace, node)

    entered = calls.call(trace, node, enter, calls.Arguments()) if enter else UNKNOWN
    expressions.assign(trace, item.optional_vars, entered)
    start = len(trace.steps)
    if maker == "suppress" or may_suppress(manager, leave):
        ignore = ast.ExceptHandler(None, None, [], lineno=node.lineno)
        blocks.run_try(trace, ast.Try(body, [ignore], [], [], lineno=node.lineno))
    else:
        statements.run(trace, body)

    def finish():
        if trace.is_live:
            calls.call(trace, node, leave, calls.Arguments(spreads=[UNKNOWN]))

    if leave and any(each.scope in trace.program.relevance for each in [leave, *leave.overrides]):
        blocks.on_each_exit(trace, start, finish)


def own_method(trace, manager, name):
    method = expressions.attribute(trace, manager, name) if isinstance(manager, Instance) else None
    return method if isinstance(method, Function) else None


def warn_if_it_may_announce(trace, node):
    program = trace.program
    for name in METHODS[type(node)]:
        if any(method in program.relevance for method in program.index.methods.get(name, [])):
            return trace.warn(node, doubts.whose(name))


def may_suppress(manager, leave):
    """Whether the code after the block may still run if the block raises."""
    if isinstance(manager, Generator):
        return has_any(manager.scope, ast.ExceptHandler)
    return leave is not None and has_any(leave.scope, ast.Return)


def has_any(scope, kind):
    return any(isinstance(each, kind) for each in own_nodes(body_of(scope.node)))
