"""Walks through all of the scripts' code, and gathers what it announces and subscribes."""
from stet import Handler, Mention, Scripts, Step, Subscription, Warning

from . import contents, helpers
from .trace import Trace


def survey(program):
    """Starts at the modules, so that a setup function that's called twice subscribes twice.

    Something else may call the functions that this doesn't reach, so each of those is read once.
    """
    findings = Findings(program)
    functions = [scope for scope in program.scopes.values() if scope.is_function]
    functions.sort(key=lambda scope: scope.name in program.used_names or scope.name == "__init__")
    for scope in program.modules + functions:
        if scope not in findings.visited and not program.is_inside_bus(scope):
            findings.read(scope)
    findings.read_late_listeners()
    return findings.scripts()


class Findings:
    def __init__(self, program):
        self.program = program
        self.subscriptions = []
        self.announced = set()
        self.warnings = set()
        self.visited = set()
        self.subscribed = set()
        self.late_listeners = []  # Those that a handler subscribes as it runs.

    def read(self, scope):
        trace = Trace(self.program, scope)
        if scope.takes_self():
            helpers.bind_arguments(trace, [scope.parent.any_instance], None)
        helpers.run_body(trace)
        self.gather(trace)
        for listener in trace.listeners:
            self.read_handler(listener)

    def read_late_listeners(self):
        while self.late_listeners:
            listener = self.late_listeners.pop(0)
            message = "a handler subscribes this each time it runs, but it's counted once"
            self.warnings.add(Warning(listener.subscriber.place, message))
            if listener.identity() not in self.subscribed:
                self.read_handler(listener)

    def read_handler(self, listener):
        function, scope = listener.function, listener.function.scope
        trace = Trace(self.program, scope, function.frame)
        trace.values |= listener.captured
        bound = function.bound or ([scope.parent.any_instance] if scope.takes_self() else [])
        helpers.bind_arguments(trace, bound, None)
        contents.receive(trace, len(bound))
        helpers.run_body(trace)
        trace.land(trace.exits)
        if Step.work not in trace.steps and not trace.announcements():
            trace.add(Step.work)  # Even an empty handler runs.

        self.gather(trace)
        self.late_listeners += trace.listeners
        self.subscribed.add(listener.identity())
        handler = Handler(scope.full_name(), scope.place(scope.node))
        self.subscriptions.append(Subscription(listener.event, handler, trace.steps))

    def gather(self, trace):
        self.announced.update(Mention(each.event, each.place) for each in trace.announcements())
        self.visited |= trace.visited
        self.warnings |= trace.warnings
        self.warnings.update(subscriber.missing_handler() for subscriber in trace.unattached)

    def scripts(self):
        return Scripts(self.subscriptions, sorted(self.announced), sorted(self.warnings))
