"""Finds what a name or an attribute refers to, across the scripts."""
import ast
from os.path import commonprefix
from pathlib import PurePath

from . import expressions
from .program import FUNCTIONS, Import, Scope
from .symbols import UNKNOWN, Function, Known, Named
from .trace import Trace


def look_up(trace, name):
    program, scope = trace.program, trace.frame.scope
    if (scope.file, name) in program.shared_variables:
        return UNKNOWN
    while name not in scope.bindings and scope.parent:
        scope = scope.parent
        while scope.is_class:  # A method can't see its class's names.
            scope = scope.parent

    frame = trace.frame
    while frame and frame.scope is not scope:
        frame = frame.parent
    if (frame, name) in trace.values:
        return trace.values[frame, name]
    return constant(program, scope, name)


def lasting(program, name, symbol):
    """Returns the symbol, unless it's state or a switch, which may differ when a handler runs."""
    if isinstance(symbol, Known) and symbol.kind in (bool, type(None)):
        return UNKNOWN
    return program.unless_mutated(name, symbol)


def constant(program, scope, name):
    """Returns what a scope's name stands for, if that's the same whenever it's read."""
    if (scope, name) not in program.constants:
        program.constants[scope, name] = UNKNOWN  # This ends a definition that refers to itself.
        program.constants[scope, name] = lasting(program, name, resolve(program, scope, name))
    return program.constants[scope, name]


def resolve(program, scope, name):
    match scope.bindings.get(name, []):
        case []:
            return star_import(program, scope, name)
        case [*_, ast.ClassDef() as node]:
            return program.scopes[node]
        case [*_, node] if isinstance(node, FUNCTIONS):
            return Function(program.scopes[node])
        case [Import() as source, *others] if all(isinstance(each, Import) for each in others):
            module = find_module(program, scope, source.module)
            if source.member is None:
                return module
            return attribute(program, scope, module, source.member)
        case [ast.expr() as value]:
            if program.attribute_stores[name] or (scope.file, name) in program.shared_variables:
                return UNKNOWN
            return expressions.evaluate(Trace(program, scope), value)
    return UNKNOWN


def star_import(program, scope, name):
    for source in reversed(scope.bindings.get("*", [])):
        module = find_module(program, scope, source.module)
        if isinstance(module, Scope) and (symbol := constant(program, module, name)):
            return symbol
    return UNKNOWN


def module_path(scope):
    path = PurePath(scope.file).with_suffix("")
    return (path.parent if path.name == "__init__" else path).parts


def find_module(program, importer, dotted_name):
    """Python's search path isn't known, so this takes the nearest script whose name fits best."""
    folder = PurePath(importer.file).parent.parts
    wanted = tuple(dotted_name.split(".")) if dotted_name else folder

    def fit(module):
        path = module_path(module)
        shared_end = commonprefix([path[::-1], wanted[::-1]])
        return len(shared_end), len(commonprefix([path, folder])), -len(path)

    candidates = [module for module in program.modules if module_path(module)[-1:] == wanted[-1:]]
    return max(candidates, key=fit, default=Named(dotted_name, is_imported=True))


def attribute(program, user, owner, name):
    """Returns what `owner.name` stands for, in the scope `user`."""
    match owner:
        case Scope(is_class=True):
            return constant(program, owner, name) or Named(name)
        case Scope() if symbol := constant(program, owner, name):
            return symbol
        case Scope() if name in owner.bindings and owner is not user:
            return Named(name)
        case Scope() | Named(is_imported=True):
            return find_module(program, user, name)
    return Named(name)
