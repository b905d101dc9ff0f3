"""Tells how often an object's `__init__` methods may run, and so set each of its attributes.

A count is kept under the method's scope, or the attribute's name.
"""
import ast
from collections import Counter

from . import census, names
from .flows import attribute_set_by
from .scopes import Scope
from .symbols import UNKNOWN, Function, Instance, Named
from .syntax import LOOPS, body_of, last_name, own_nodes
from .tallies import MANY, most_times, repeated

CONSTRUCTORS = ("__init__", "__post_init__")


class Cache:
    def __init__(self):
        self.call_counts = {}  # By class, method and short loops.
        self.resets = None


def sets_once(trace, owner, name):
    """Whether the running `__init__` is sure to be setting this attribute for the only time."""
    program, init, short_loops = trace.program, trace.frame.scope, trace.short_loops
    if init.parameter_names and names.look_up(trace, init.parameter_names[0]) is owner:
        return lifetime_counts(program, owner, short_loops)[name] < MANY

    # It's another object. If this method made it, each call and each round has its own.
    body = body_of(init.node)
    nodes = list(own_nodes(body))
    if owner.made_at not in nodes and census.runs(program, init) == MANY:
        return False
    loops = {each for each in nodes if isinstance(each, LOOPS) and owner.made_at in ast.walk(each)}
    return most_times(body, stores, short_loops | loops)[name] < MANY


def skip(trace, function, arguments):
    """If a call that isn't followed sets an attribute, another branch's value may be wrong."""
    for owner in [*function.bound, *arguments.positional][:1]:
        if isinstance(owner, Instance) and owner.made_at and function.scope.name == "__init__":
            counts = call_counts(trace.program, owner.scope, function.scope, frozenset())
            owner.attributes |= {name: UNKNOWN for name in counts if isinstance(name, str)}


def stores(node):
    return filter(None, [attribute_set_by(node)])


def lifetime_counts(program, owner, short_loops=frozenset()):
    """Counts what's done to an object as it's made, and by any later use of `__init__`."""
    kind, counts = owner.scope, Counter()
    classes = names.lineage(program, kind)
    for name in CONSTRUCTORS:
        for method in methods_in(program, classes, name):
            counts += call_counts(program, kind, method, short_loops)
    if any(map(may_reuse_an_object, methods_in(program, classes, "__new__"))):
        return repeated(counts)
    for scope, node in resets(program):
        for method in reached_by(program, scope, node, owner):
            counts |= repeated(call_counts(program, kind, method, short_loops))
    return counts


def call_counts(program, kind, method, short_loops):
    """Counts what one call does to an object of the class `kind`, with its base classes' help."""

    def tally(node):
        if not isinstance(node, ast.Attribute) or not is_setup_call(program, method, node):
            return stores(node)
        reached = reached_by(program, method, node, kind.any_instance)
        return sum((call_counts(program, kind, each, short_loops) for each in reached), Counter())

    key, cache = (kind, method, short_loops), program.caches[Cache].call_counts
    if key not in cache:
        cache[key] = None
        cache[key] = most_times(body_of(method.node), tally, short_loops) + Counter([method])
    if cache[key] is None:  # It's a recursion, which may repeat anything.
        return repeated([*program.index.attribute_stores, *program.index.methods["__init__"]])
    return cache[key]


def resets(program):
    """Returns the uses of `__init__` that aren't just part of making an object."""
    cache = program.caches[Cache]
    if cache.resets is None:
        cache.resets = []
        for scope, node in program.index.uses.get("__init__", []):
            is_setup = scope.name in CONSTRUCTORS or is_setup_helper(program, scope.name)
            if not is_setup or not is_setup_call(program, scope, node):
                cache.resets.append((scope, node))
    return cache.resets


def is_setup_call(program, scope, node):
    """Whether the node is a method that's called on `self`, and leads to an `__init__`."""
    if not is_called_on_self(program, scope, node):
        return False
    return node.attr == "__init__" or is_setup_helper(program, node.attr)


def is_setup_helper(program, name):
    """Whether a method of this name uses `__init__`, and is only called as its object is made."""
    uses = program.index.uses.get(name, [])
    return (
        any(scope.name == name for scope, _ in program.index.uses.get("__init__", []))
        and bool(uses)
        and all(x.name in CONSTRUCTORS and is_called_on_self(program, x, node) for x, node in uses)
    )


def is_called_on_self(program, scope, node):
    match program.index.calls.get(node):
        case ast.Call(ast.Attribute(owner), _) if scope.class_of_self(owner):
            return True
        case ast.Call(ast.Attribute(owner), [first, *_]) if scope.class_of_self(first):
            return is_a_class(program, scope, owner)
    return False


def is_a_class(program, scope, node):
    symbol = names.named_by(program, scope, node)
    if isinstance(symbol, Scope) or isinstance(symbol, Named) and symbol.is_outside:
        return True
    return last_name(node) in program.index.base_names


def reached_by(program, scope, node, owner):
    """Returns the methods that a use such as `Base.__init__` may run on the object."""
    classes = names.lineage(program, owner.scope)
    holder = node.value if isinstance(node, ast.Attribute) else None
    if home := scope.class_of_self(holder):
        if home not in classes:
            return []
        match holder:
            case ast.Call(ast.Name("super"), arguments):
                start = names.named_by(program, scope, arguments[0]) if arguments else home
                classes = classes[classes.index(start if start in classes else home) + 1:]
        return methods_in(program, classes, node.attr)

    symbol = names.named_by(program, scope, holder)
    if isinstance(symbol, Instance):
        is_it = symbol.scope is owner.scope and owner.made_at in (symbol.made_at, None)
        return methods_in(program, classes, node.attr) if is_it else []
    if not is_a_class(program, scope, holder):
        return [method for each in classes for method in methods_in(program, [each], "__init__")]
    if is_called_on_self(program, scope, node):
        is_it = scope.class_of_self(program.index.calls[node].args[0]) in classes
    else:
        is_it = symbol in classes
    if is_it and isinstance(symbol, Scope) and symbol.is_class:
        return methods_in(program, names.lineage(program, symbol), node.attr)
    return []


def methods_in(program, classes, name):
    """Returns the first of the classes' methods with this name, if there is one."""
    found = names.member(program, classes, name, None)
    return [found.scope] if isinstance(found, Function) else []


def may_reuse_an_object(new):
    """Whether a `__new__` may return one that it made earlier, as a singleton's does."""
    for node in own_nodes(body_of(new.node)):
        if isinstance(node, ast.Return):
            name = getattr(node.value, "id", None)
            is_local = name in new.bindings and name not in new.shared_names
            values = new.bindings[name] if is_local else [node.value]
            if any(last_name(getattr(each, "func", None)) != "__new__" for each in values):
                return True
    return False
