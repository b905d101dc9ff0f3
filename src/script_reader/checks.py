"""What the tests on a route, such as `key in TABLE`, have found of the event's fields.

Findings are a dictionary. For the Term of each key that was found, it has the values that are left.
"""
from stet import Comparison, Condition, Term, Value


def found_by(condition):
    """Returns the findings for where the condition holds, and those for where it doesn't."""
    match condition:
        case Condition.compared(key, Comparison.equal, Term.literal(value)) if parts_of(key):
            return {key: frozenset([plain(value)])}, {}
        case Condition.negated(inner):
            return found_by(inner)[::-1]
        case Condition.both(left, right):
            holds, fails = zip(found_by(left), found_by(right))
            return both(*holds), either(*fails)
        case Condition.either(left, right):
            holds, fails = zip(found_by(left), found_by(right))
            return either(*holds), both(*fails)
    return {}, {}


def both(first, second):
    return first | {key: values & first.get(key, values) for key, values in second.items()}


def either(first, second):
    return {key: values | second[key] for key, values in first.items() if key in second}


def values_of(trace, found, key):
    """Returns the values that the findings leave a key, or None if it may have any."""
    sets = [
        values
        for tested, values in found.items()
        if tested == key or is_same_but_for_default(trace, tested, values, key)
    ]
    return frozenset.intersection(*sets) if sets else None


def is_same_but_for_default(trace, key, values, other):
    """`e.get("a")` is `e["a"]`, if it has been found among values that its default doesn't give."""
    (field, methods), (other_field, other_methods) = parts_of(key), parts_of(other)
    if field._replace(fallback=other_field.fallback) != other_field or methods != other_methods:
        return False
    if field.fallback is None:
        return field.name not in trace.tables.unread_defaults
    default = plain(field.fallback)
    for method in methods if isinstance(default, str) else ():
        default = getattr(default, method.name)()
    return default not in values


def parts_of(term):
    """Returns the field that a term reads and the text methods on it, if it reads one."""
    match term:
        case Term.field(field):
            return field, ()
        case Term.converted(conversion):
            return conversion.field, conversion.methods
    return None


def plain(value):
    return None if value == Value.null else value._0
