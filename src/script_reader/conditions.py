"""Builds the Conditions of conditions.stet. Whatever isn't a simple test is opaque."""
import ast
import operator as python

from stet import Base, Comparison, Condition, Term, Value

from . import tables
from .contents import Dictionary, entries_of, is_contents, term_of
from .symbols import Function, Items, Known, Member, is_row, known, text_of

OPAQUE = Condition.truthy(Term.opaque)

# The outcomes that a table's row settles. They're told by identity, from other tests of constants.
ALWAYS = Condition.truthy(Term.literal(Value.flag(True)))
NEVER = Condition.truthy(Term.literal(Value.flag(False)))
SINGLETONS = (bool, type(None))
TESTS = [
    (Comparison.equal, python.eq),
    (Comparison.less, python.lt),
    (Comparison.at_most, python.le),
    (Comparison.inside, lambda item, text: item in text),
    (Comparison.starts_with, str.startswith),
    (Comparison.ends_with, str.endswith),
]

AFFIX_TESTS = {"startswith": Comparison.starts_with, "endswith": Comparison.ends_with}

# A condition that's built from itself in a loop can get too deep to pass on, or double each time.
MAX_DEPTH = 100
MAX_REPEATS = 100


def truth(trace, symbol):
    if isinstance(symbol, Condition):
        return OPAQUE if is_overgrown(symbol) else symbol
    match symbol:
        case Known(value, is_row=True) | Items(value, is_row=True):
            return settled(value)
        case Function(is_row=True):
            return ALWAYS
    return Condition.truthy(term_of(trace, symbol))


def settled(outcome):
    return ALWAYS if outcome else NEVER


def negated(condition):
    if condition is ALWAYS or condition is NEVER:
        return settled(condition is NEVER)
    return Condition.negated(condition)


def is_overgrown(condition):
    pending, seen, repeats = [(condition, 0)], set(), 0
    while pending:
        part, depth = pending.pop()
        match part:
            case Condition.negated(inner):
                pending.append((inner, depth + 1))
            case Condition.both(left, right) | Condition.either(left, right):
                pending += [(left, depth + 1), (right, depth + 1)]
            case _:
                continue
        repeats += id(part) in seen
        seen.add(id(part))
        if depth > MAX_DEPTH or repeats > MAX_REPEATS:
            return True
    return False


def combined(join, conditions):
    """Joins conditions with `both` or `either`."""
    idle, decisive = (ALWAYS, NEVER) if join is Condition.both else (NEVER, ALWAYS)
    if any(each is decisive for each in conditions):
        return decisive
    unsettled = [each for each in conditions if each is not idle]
    return balanced(join, unsettled) if unsettled else idle


def balanced(join, conditions):
    """Makes a balanced tree, so that a long list isn't a deep one."""
    if len(conditions) == 1:
        return conditions[0]
    half = len(conditions) // 2
    return join(balanced(join, conditions[:half]), balanced(join, conditions[half:]))


def compared(trace, left, comparison, right):
    if (is_row(left) or is_row(right)) and (outcome := decide(left, comparison, right)) is not None:
        return settled(outcome)
    return Condition.compared(term_of(trace, left), comparison, term_of(trace, right))


def decide(left, comparison, right):
    """Compares a row with a constant. Returns None if Python has no settled answer."""
    match left, right:
        case Known(a), Known(b) if comparison == Comparison.same:
            return None if a == b and {left.kind, right.kind}.isdisjoint(SINGLETONS) else a is b
        case Known(a), Known(b):
            try:
                return next(test(a, b) for each, test in TESTS if each == comparison)
            except TypeError:
                return None
        case (Known(), Function() | Items()) | (Function() | Items(), Known()):
            return False if comparison in (Comparison.equal, Comparison.same) else None
    return None


def compared_to_any(trace, left, comparison, right):
    choices = right.symbols if isinstance(right, Items) else [right]
    return combined(Condition.either, [compared(trace, left, comparison, each) for each in choices])


def operation(trace, left, operator, right):
    match operator:
        case ast.Eq():
            return compared(trace, left, Comparison.equal, right)
        case ast.Is() if any(isinstance(x, Member) and x.only_equals_itself for x in (left, right)):
            return compared(trace, left, Comparison.equal, right)
        case ast.Is():
            return compared(trace, left, Comparison.same, right)
        case ast.Lt():
            return compared(trace, left, Comparison.less, right)
        case ast.LtE():
            return compared(trace, left, Comparison.at_most, right)
        case ast.Gt():
            return compared(trace, right, Comparison.less, left)
        case ast.GtE():
            return compared(trace, right, Comparison.at_most, left)
        case ast.In():
            return membership(trace, left, right)
    opposite = {ast.NotEq: ast.Eq, ast.IsNot: ast.Is, ast.NotIn: ast.In}[type(operator)]
    return negated(operation(trace, left, opposite(), right))


def membership(trace, item, container):
    if isinstance(container, Items):
        return compared_to_any(trace, item, Comparison.equal, container)
    if not isinstance(container, Dictionary):
        return compared(trace, item, Comparison.inside, container)

    if condition := tables.has_key(trace, container, item):
        return condition
    entries, key = entries_of(trace, container), text_of(item)
    if key is None:
        return OPAQUE
    if key in (own := dict(entries.pairs)):
        return truth(trace, known(True)) if isinstance(own[key], Known) else OPAQUE
    if entries.base == Base.empty:
        return truth(trace, known(False))
    return Condition.has_key(key) if is_contents(entries) else OPAQUE
