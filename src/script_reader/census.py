"""Bounds how many objects the scripts make, and how often they run a function, in all.

It goes by the places that name them, so it errs toward many.
"""
from . import inits, names
from .scopes import Scope
from .symbols import Function, Named
from .syntax import body_of, last_name
from .tallies import MANY, most_times


class Cache:
    def __init__(self):
        self.runs = {}  # By scope.


def runs(program, scope):
    counts = program.caches[Cache].runs
    if scope not in counts:
        counts[scope] = MANY  # This ends a recursion.
        counts[scope] = min(count_runs(program, scope), MANY)
    return counts[scope]


def count_runs(program, scope):
    """Something else may call a function that the scripts don't, so that counts once."""
    if not scope.is_function:
        return runs(program, scope.parent) if scope.parent else 1
    if scope.is_method() and scope.name in inits.CONSTRUCTORS:
        kinds = names.heirs(program, scope.parent)
        times = {kind: inits.lifetime_counts(program, kind.any_instance)[scope] for kind in kinds}
        return max(objects(program, [kind for kind in kinds if times[kind]]), *times.values())
    decorators = set(map(last_name, getattr(scope.node, "decorator_list", [])))
    if decorators - {"classmethod", "staticmethod"} or scope.is_special() or scope.is_thread_body():
        return MANY
    return MANY if scope.name == "<lambda>" else max(calls_by(program, uses_of(program, scope)), 1)


def objects(program, kinds):
    """Counts the objects of just these classes."""
    uses = [use for kind in kinds for use in uses_of(program, kind)]
    ancestors = {each for kind in kinds for each in names.lineage(program, kind)}
    if any(program.index.flows.may_copy(each.name) for each in ancestors):
        return MANY
    for scope, node in program.index.uses.get("cls", []):
        method = scope.holder_of("cls")
        if method.parent in ancestors and method.has_decorator("classmethod"):
            uses.append((scope, node))
    for scope, node in program.index.class_calls:
        if scope.class_of_self(node) in [None, *ancestors]:
            uses.append((scope, node))
    return calls_by(program, uses)


def uses_of(program, target):
    """Returns the places that may name a function or a class."""

    def may_be_it(scope, node):
        match names.named_by(program, scope, node):
            case Function(found) | (Scope() as found):
                return found is target
            case Named(is_outside=True):
                return False
        return True

    index = program.index
    spellings = [target.name, *index.aliases.get(target.name, [])]
    return [use for name in spellings for use in index.uses.get(name, []) if may_be_it(*use)]


def calls_by(program, uses):
    """What's passed on or stored may be called any number of times."""
    nodes = {node for _, node in uses if node not in program.index.mere_mentions}
    if not nodes <= program.index.calls.keys():
        return MANY
    total = 0
    for scope in dict.fromkeys(scope for scope, node in uses if node in nodes):
        counts = most_times(body_of(scope.node), lambda node: ["call"] * (node in nodes))
        total += counts["call"] * runs(program, scope)
    return min(total, MANY)
