"""Reports a method that calls another of its own name, as `refresh` does by `child.refresh()`.

That may be a library's method, as in a wrapper, or the same one on another object, as in a tree.
"""
import ast
from dataclasses import dataclass
from functools import cache

from stet import Step, Warning

from . import census, doubts, helpers, names
from .symbols import Named
from .syntax import last_name
from .trace import Trace


@dataclass(frozen=True)
class Namesake:
    method: object  # The scope of the one that's running.
    warning: Warning
    is_in_handler: bool


def note(trace, node, callee):
    if not isinstance(callee, Named) or callee.is_outside or callee.has_known_class:
        return
    running = [trace.root, trace.frame.scope, *trace.helpers.running]
    for method in trace.index.methods.get(callee.name, []):
        if method.is_special() and last_name(getattr(node, "func", None)) != method.name:
            return  # Python makes the call, as when a class has no `__init__` of its own.
        if method in running and method in trace.program.relevance:
            warning = Warning(trace.place(node), doubts.whose(callee.name))
            trace.namesakes.add(Namesake(method, warning, trace.is_handler))


def warnings_of(program, namesakes):
    """This reads the methods again, so it has to come after all else has been read."""
    owners = cache(lambda method: census.objects(program, classes_with(program, method)))
    uses_bus = cache(lambda method: can_use_bus(program, method))
    warnings = set()
    for each in sorted(namesakes, key=lambda each: each.warning):
        # If a handler runs it and none are made here, there's no telling how many there are.
        is_doubtful = owners(each.method) > 1 or owners(each.method) == 0 and each.is_in_handler
        if is_doubtful and uses_bus(each.method):
            warnings.add(each.warning)
    return warnings


class UsesBus(Exception):
    pass


class Probe(Trace):
    """Stops at the first announcement or warning, since a tangled method takes long to read."""

    def add(self, step):
        if isinstance(step, Step.announce):
            raise UsesBus
        super().add(step)

    def warn(self, node, message):
        raise UsesBus


def can_use_bus(program, method):
    """Whether it announces, subscribes or does something unreadable, on any object."""
    trace = Probe(program, method, is_handler=True)
    try:
        helpers.run_for_any_object(trace)
    except UsesBus:
        return True
    return bool(trace.listeners or trace.unattached or trace.warnings)


def classes_with(program, method):
    """Returns those that inherit the method, and either keep it or still call it."""

    def has_it(kind):
        classes = names.lineage(program, kind)
        nearer = classes[:classes.index(method.parent)]
        return all(calls_inherited(each) for each in nearer if method.name in each.bindings)

    def calls_inherited(kind):
        bases = {"super", *program.index.base_names}
        return any(
            last_name(getattr(node.value, "func", node.value)) in bases
            for node in ast.walk(kind.node)
            if isinstance(node, ast.Attribute) and node.attr == method.name
        )

    return list(filter(has_it, names.heirs(program, method.parent)))
