"""Walks through all of the scripts' code, and gathers what it announces and subscribes."""
from stet import Handler, Mention, Scripts, Step, Subscription

from . import contents, statements
from .trace import Trace


def survey(program):
    findings = Findings(program)
    for scope in program.scopes.values():
        if not scope.is_class and not is_inside_bus(program, scope):
            findings.read(scope)
    return findings.scripts()


def is_inside_bus(program, scope):
    """Whether this is the bus's own code, whose events are whichever it's given."""
    while scope:
        if scope.name in program.verbs.announce + program.verbs.subscribe:
            return True
        scope = scope.parent
    return False


class Findings:
    def __init__(self, program):
        self.program = program
        self.subscriptions = []
        self.announced = set()
        self.warnings = set()

    def read(self, scope):
        trace = Trace(self.program, scope)
        statements.run_body(trace, scope.node)
        self.gather(trace)
        for listener in trace.listeners:
            self.read_handler(listener)

    def read_handler(self, listener):
        scope = listener.function.scope
        trace = Trace(self.program, scope)
        contents.receive(trace, int(scope.takes_self()))
        statements.run_body(trace, scope.node)
        trace.land(trace.exits)
        self.gather(trace)
        if Step.work not in trace.steps and not trace.announcements():
            trace.add(Step.work)  # Even an empty handler runs.
        handler = Handler(scope.full_name(), scope.place(scope.node))
        self.subscriptions.append(Subscription(listener.event, handler, trace.steps))

    def gather(self, trace):
        self.announced.update(Mention(each.event, each.place) for each in trace.announcements())
        self.warnings |= trace.warnings
        self.warnings.update(subscriber.missing_handler() for subscriber in trace.unattached)

    def scripts(self):
        return Scripts(self.subscriptions, sorted(self.announced), sorted(self.warnings))
