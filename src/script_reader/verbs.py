"""Tells the bus's own functions from the helpers that just have a name like theirs."""
import ast

from .relevance import Relevance
from .syntax import LOOPS, body_of, last_name, own_nodes


def find_bus(scopes, verbs):
    """Returns the scopes of the functions that the scripts' own bus has, if they have one."""
    names = {*verbs.announce, *verbs.subscribe}
    found = [each for each in scopes if each.name in names and not names_an_event(each, verbs)]
    homes = {each.parent for each in found if each.name in verbs.subscribe}
    announcers = Relevance(scopes, verbs.announce)
    return {each for each in found if each.parent in homes or adds_nothing(each, announcers, verbs)}


def calls_in(nodes):
    return [each for each in own_nodes(nodes) if isinstance(each, ast.Call)]


def is_on_self(call, name):
    match call.func:
        case ast.Attribute(ast.Name("self"), method):
            return method == name
    return False


def is_recursive(scope, call):
    return is_on_self(call, scope.name) or getattr(call.func, "id", None) == scope.name


def names_an_event(scope, verbs):
    """Whether a function uses a particular event, or subscribes to one whose name it builds."""
    calls = calls_in(body_of(scope.node))
    for call in calls:
        verb = last_name(call.func)
        if not call.args or verb not in [*verbs.announce, *verbs.subscribe]:
            continue
        if verb in verbs.subscribe and isinstance(call.args[0], (ast.BinOp, ast.JoinedStr)):
            return True

        # Beside its real work, a bus may announce events of its own, such as "new_listener".
        does_more = scope.name in verbs.subscribe or len(calls) > 1
        if not is_recursive(scope, call) and not (does_more and is_on_self(call, verb)):
            if scope.bindings.keys().isdisjoint(map(last_name, ast.walk(call.args[0]))):
                return True
    return False


def adds_nothing(scope, announcers, verbs):
    """Whether a function leads to no announcement, unless by passing its arguments on once."""
    body = body_of(scope.node)
    calls = [
        call
        for call in calls_in(body)
        if last_name(call.func) in announcers
        and None not in scope.bindings.get(getattr(call.func, "id", None), [])  # It's no variable.
        and not is_recursive(scope, call)
    ]
    if len(calls) != 1:
        return not calls
    loops = [each for each in own_nodes(body) if isinstance(each, LOOPS) or hasattr(each, "elt")]
    values = calls[0].args + [keyword.value for keyword in calls[0].keywords]
    values = [each.value if isinstance(each, ast.Starred) else each for each in values]
    passed = [getattr(each, "id", None) for each in values]
    return (
        last_name(calls[0].func) in verbs.announce
        and passed == scope.parameter_names[scope.takes_self():]
        and calls[0] not in calls_in(loops)
    )


def calls_its_namesake(scope):
    return any(last_name(call.func) == scope.name for call in calls_in(body_of(scope.node)))
