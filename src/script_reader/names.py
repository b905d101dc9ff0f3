"""Finds what a name or an attribute refers to, across the scripts."""
import ast
from copy import copy
from dataclasses import replace
from functools import partial

from . import expressions, imports, unsure
from .building import BUILT
from .contents import Dictionary, either
from .layout import path_of
from .scopes import Scope
from .symbols import (
    UNKNOWN, Function, Instance, Items, Known, Member, Named, Unsure, one_of, options_of,
)
from .syntax import DEFINITIONS, FUNCTIONS, Import, body_of, last_name, start_of
from .trace import Trace


class Cache:
    def __init__(self):
        self.constants = {}  # By scope, name and binding.
        self.lineages, self.families, self.heirs = {}, {}, {}  # By class.
        self.unsure_bases = set()  # Of the lineages so far, the classes that only may be in one.


def look_up(trace, name):
    program, scope = trace.program, trace.frame.scope.holder_of(name)
    if name in scope.shared_names:
        return UNKNOWN

    frame = trace.frame
    while frame and frame.scope is not scope:
        frame = frame.parent

    def symbol_of(value):
        if (frame, name) in trace.values and not isinstance(value, Import):
            return trace.get((frame, name))
        return bound_to(program, scope, name, value)

    values = imports.in_force(program, scope, name, position_in(trace, scope))
    symbols = [symbol_of(value) for value in values or [own_binding(scope, name)]]
    return symbols[0] if len(symbols) == 1 else either(*symbols) or one_of(symbols)


def position_in(trace, scope):
    """Returns how far a scope has run, when the current statement does."""
    if scope is trace.frame.scope:
        return trace.frame.at or imports.END
    if scope.is_function:
        return imports.ANY_TIME
    is_loading = scope.file == trace.root.file and not trace.root.is_in_a_function()
    return is_loading and trace.first_frame.at or imports.END


def named_by(program, scope, node):
    """Returns what a name such as `a.b.c` stands for, whenever the scope uses it."""

    def read_first(first):
        return look_up(Trace(program, scope, at=start_of(first)), first.id)

    return follow_dots(node, read_first, partial(attribute, program, scope))


def peek(trace, node):
    """Returns what such a name stands for at this point of a trace, where `a` may be contents."""

    def read_first(first):
        return look_up(trace, first.id)

    return follow_dots(node, read_first, partial(expressions.attribute, trace))


def follow_dots(node, read_first, read_attribute):
    """Unlike evaluating the name, this follows no property. Any other expression is unknown."""
    match node:
        case ast.Name():
            return read_first(node)
        case ast.Attribute(owner, name):
            return read_attribute(follow_dots(owner, read_first, read_attribute), name)
    return UNKNOWN


def lasting(program, name, symbol):
    """Returns the symbol, unless it's state or a switch, which may differ when a handler runs."""
    if isinstance(symbol, Known) and symbol.kind in (bool, type(None)):
        return UNKNOWN
    return program.index.unless_mutated(name, symbol)


def unless_replaced(program, owner_names, symbol):
    """Returns the symbol, unless it's a value that `setattr` or the like may have replaced."""
    is_open = any(map(program.index.flows.may_replace_attributes, owner_names))
    if is_open and isinstance(symbol, Dictionary) and symbol.table:
        symbol = copy(symbol)
        symbol.table = None
    return UNKNOWN if is_open and isinstance(symbol, (Known, Items, *BUILT)) else symbol


def constant(program, scope, name):
    """Returns what a scope's name stands for, if that's the same whenever it's read."""
    values = imports.in_force(program, scope, name, imports.END) or [own_binding(scope, name)]
    return one_of(bound_to(program, scope, name, value) for value in values)


def own_binding(scope, name):
    """Returns the expression or definition that a name stands for, if it's never imported."""
    match scope.bindings.get(name, []):
        case [value]:
            return value
        case [*_, node] if isinstance(node, DEFINITIONS) and node in body_of(scope.node):
            return node  # If it were under a condition, an earlier one might be the real one.
    return None


def bound_to(program, scope, name, value):
    key, constants = (scope, name, value), program.caches[Cache].constants
    if key not in constants:
        constants[key] = UNKNOWN  # This ends a definition that refers to itself.
        constants[key] = lasting(program, name, resolve(program, scope, name, value))
    return constants[key]


def resolve(program, scope, name, value):
    match value:
        case ast.ClassDef():
            return program.index.scopes[value]
        case _ if isinstance(value, FUNCTIONS):
            return Function(program.index.scopes[value])
        case Import():
            symbol = imported(program, scope, name, value)
            return UNKNOWN if name in scope.shared_names and isinstance(symbol, Known) else symbol
        case ast.expr() if name in scope.shared_names or program.index.attribute_stores[name]:
            return UNKNOWN
        case ast.expr():
            symbol = expressions.evaluate(Trace(program, scope, at=start_of(value)), value)
            module_names = [] if scope.parent else [scope.file, *path_of(scope.file)[-1:]]
            return unless_replaced(program, module_names, as_member(scope, name, symbol))
    return UNKNOWN


def imported(program, scope, name, source):
    module = program.finder.find(scope.file, source)
    if source.member is None:
        return module
    return attribute(program, scope, module, name if source.member == "*" else source.member)


def as_member(scope, name, symbol):
    """Returns the symbol as it is, unless the scope is an Enum."""
    bases = [last_name(base) or "" for base in getattr(scope.node, "bases", [])]
    if isinstance(symbol, Member) or not any(base.endswith("Enum") for base in bases):
        return symbol
    if scope.is_plain_enum():
        return Member(f"{scope.name}.{first_name_of(scope, name)}", str, symbol, True)
    return Member(symbol.value, symbol.kind, symbol) if isinstance(symbol, Known) else UNKNOWN


def first_name_of(enum, name):
    """Members with the same value are one member."""
    value = enum.bindings[name][-1]
    for other, values in enum.bindings.items():
        match value, values:
            case ast.Constant(mine), [ast.Constant(theirs)] if mine == theirs:
                return other
    return name


def attribute(program, user, owner, name):
    """Returns what `owner.name` stands for, in the scope `user`."""
    match owner:
        case Unsure(options):
            return one_of(attribute(program, user, each, name) for each in options)
        case Member(inner=inner) if name == "value":
            return replace(inner, is_row=owner.is_row) if isinstance(inner, Known) else inner
        case Instance(scope) | (Scope(is_class=True) as scope):
            return class_attribute(program, scope, owner, name) or Named(name)
        case Scope() if script := script_beside_a_value(program, owner, name):
            return one_of([constant(program, owner, name), script])
        case Scope() if symbol := constant(program, owner, name):
            return symbol
        case Scope() if is_bound(program, owner, name) and owner is not user:
            return Named(name)
        case Scope() | Named(is_outside=True):
            return program.finder.inside(owner, name)
    return unsure.attribute_of_unknown(program, name)


def script_beside_a_value(program, package, name):
    """Returns a script whose import may have replaced a name that its package sets."""
    is_set = name in package.bindings and name not in package.imported_names
    return is_set and program.finder.loaded_in(package, name)


def is_bound(program, module, name):
    return name in module.bindings or bool(imports.in_force(program, module, name, imports.END))


def class_attribute(program, scope, owner, name):
    """The owner is the class `scope`, or one of its objects."""
    classes = lineage(program, scope)
    if isinstance(owner, Instance) and name in owner.attributes:
        found = owner.attributes[name]
    else:
        found = member(program, classes, name, owner)
    if owner is scope.any_instance:
        if isinstance(found, Function):
            return with_overrides(program, scope, name, found)
        if is_replaced(program, scope, name):
            return UNKNOWN
        classes = family(program, scope)
    return unless_replaced(program, [each.name for each in classes], found)


def is_replaced(program, scope, name):
    """Whether an object of one of a class's subclasses may find the name somewhere else."""
    others = family(program, scope).difference(lineage(program, scope))
    return any(name in each.bindings for each in others)


def family(program, scope):
    """Returns the classes that an object may inherit from, if it's of this class or a subclass."""
    families = program.caches[Cache].families
    if scope not in families:
        lines = [lineage(program, heir) for heir in heirs(program, scope)]
        families[scope] = {each for line in lines for each in line}
    return families[scope]


def heirs(program, base):
    """Returns a class and its subclasses."""
    found = program.caches[Cache].heirs
    if base not in found:
        classes = [each for each in program.index.scopes.values() if each.is_class]
        found[base] = [each for each in classes if base in lineage(program, each)]
    return found[base]


def lineage(program, scope):
    """Returns a class and those of its ancestors that are in the scripts, in Python's order."""
    lineages = program.caches[Cache].lineages
    if scope not in lineages:
        lineages[scope] = [scope]  # This ends a class that inherits from itself.
        trace = Trace(program, scope.parent, at=start_of(scope.node))
        symbols = [expressions.evaluate(trace, each) for each in scope.bases()]
        bases = [base for each in symbols for base in classes_among(each)]
        for base in bases:
            if base not in symbols:
                program.caches[Cache].unsure_bases.update(lineage(program, base))
        classes, lines = [scope], [lineage(program, base) for base in bases] + [bases]
        while lines := [rest for line in lines if (rest := [x for x in line if x not in classes])]:
            ready = [line[0] for line in lines if all(line[0] not in other[1:] for other in lines)]
            classes.append(ready[0] if ready else lines[0][0])
        lineages[scope] = classes
    return lineages[scope]


def classes_among(symbol):
    return [each for each in options_of(symbol) if isinstance(each, Scope) and each.is_class]


def with_overrides(program, scope, name, found, after=None):
    """`found` is the class's own method, but the object may be of a subclass that has another.

    For `super()`, the search starts after one of the classes.
    """

    def holder(kind):
        classes = lineage(program, kind)
        start = classes.index(after) + 1 if after else 0
        return next((each for each in classes[start:] if name in each.bindings), None)

    if name.startswith("__") and not name.endswith("__"):  # It's private to its class.
        return found
    holders = dict.fromkeys(map(holder, heirs(program, scope)))
    holders = [each for each in holders if each not in (None, holder(scope))]
    others = [member(program, [each], name, each.any_instance) for each in holders]
    if all(isinstance(each, Function) for each in others):
        return replace(found, overrides=tuple(others))
    return Named(name)


def member(program, classes, name, owner):
    """Looks for a name in each class in turn, and binds it to `owner` if it's a method."""
    holders = [each for each in classes if name in each.bindings]
    if holders[1:] and program.caches[Cache].unsure_bases.issuperset(holders[:2]):
        return one_of(member(program, [each], name, owner) for each in holders)
    holder = holders[0] if holders else None
    symbol = constant(program, holder, name) if holder else UNKNOWN
    if isinstance(owner, Instance) and holder and name in holder.annotated_names():
        return Named(name)  # As in a dataclass, the class may only hold a default.
    if isinstance(symbol, Function) and not symbol.bound and not symbol.scope.is_static():
        if isinstance(owner, Instance) or symbol.scope.takes_a_class():
            return Function(symbol.scope, symbol.frame, (owner,))
    return symbol or Named(name)


def inherited(trace, name):
    """Returns what `super().name` stands for."""
    method = trace.frame.scope
    if not method.takes_self() or not method.parameter_names:
        return Named(name)
    owner = look_up(trace, method.parameter_names[0]) or method.parent.any_instance
    classes = lineage(trace.program, owner.scope) if isinstance(owner, Instance) else []
    if method.parent not in classes:
        classes = lineage(trace.program, method.parent)
    found = member(trace.program, classes[classes.index(method.parent) + 1:], name, owner)
    if owner is classes[0].any_instance and isinstance(found, Function):
        return with_overrides(trace.program, classes[0], name, found, after=method.parent)
    return found


def candidates(program, symbol):
    """Returns the functions that a symbol may be. An unknown object may be of any class."""
    match symbol:
        case Function():
            return [symbol]
        case Named(str(name), is_outside=False) if not name.startswith("__"):
            return [
                Function(scope, None, (scope.parent.any_instance,) if scope.takes_self() else ())
                for scope in program.index.methods.get(name, [])
            ]
    return []
