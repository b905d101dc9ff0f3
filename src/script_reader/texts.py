"""Reads `lower()`, `upper()` and `strip()`."""
import ast

from stet import Comparison, Conversion, Step, Term, TextMethod

from . import building, conditions, contents
from .symbols import UNKNOWN, Member, known, text_of

METHODS = {"lower": TextMethod.lower, "upper": TextMethod.upper, "strip": TextMethod.strip}


def is_conversion(node):
    match node:
        case ast.Call(ast.Attribute(_, name), [], []):
            return name in METHODS
    return False


def convert(trace, node, owner):
    """Returns the call's result. It's only sure to do nothing else if its owner is text."""
    name = node.func.attr
    result = converted(trace, owner, name)
    is_read = contents.term_of(trace, result) != Term.opaque
    if node in trace.conversions and (not is_read or name in trace.index.methods):
        is_text = conditions.compared(trace, result, Comparison.starts_with, known(""))
        trace.choose(is_text, node, lambda: None, lambda: trace.add(Step.work))
    return result


def converted(trace, owner, name):
    if isinstance(owner, building.BUILT):
        return building.on_each_side(owner, lambda built: building.converted(built, name))
    match contents.term_of(trace, owner):
        case Term.field(field):
            return Conversion(field, (METHODS[name],), trace.index.plain_enums)
        case Term.converted(conversion):
            return conversion._replace(methods=(*conversion.methods, METHODS[name]))
    if text_of(owner) is None or isinstance(owner, Member) and owner.only_equals_itself:
        return UNKNOWN
    return known(getattr(owner.value, name)(), owner.is_row)
