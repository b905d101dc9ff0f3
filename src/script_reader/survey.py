"""Walks through all of the scripts' code, and gathers what it announces and subscribes."""
import ast
from functools import partial

from stet import Edits, Handler, Mention, Name, Scripts, Step, Subscription, Warning

from . import conditions, contents, decorators, doubts, helpers, namesakes, plugins, rows, templates
from .trace import Frame, Trace

# Python calls the other special methods for operators and the like, which aren't followed.
FOLLOWED_METHODS = {
    "__init__", "__post_init__", "__call__", "__enter__", "__exit__", "__aenter__", "__aexit__",
}


def survey(program):
    """What's learned late can affect code that was read early, so this repeats until it settles."""
    while True:
        learned = program.lessons.size()
        findings = read_all(program)
        if program.lessons.size() == learned:
            return findings.scripts()


def read_all(program):
    """Starts at the modules, so that a setup function that's called twice subscribes twice.

    Something else may call the functions that this doesn't reach, so each of those is read once.
    """
    findings, index = Findings(program), program.index
    functions = [scope for scope in index.scopes.values() if scope in program.relevance]
    functions.sort(key=lambda scope: scope.name in index.used_names or scope.name == "__init__")
    for scope in index.modules + functions:
        if scope not in findings.visited and not index.is_inside_bus(scope):
            findings.read(scope)
    findings.read_plugins()
    findings.read_late_listeners()
    return findings


def deliver(trace, function, event):
    """Runs a function on the event's contents, and returns its result."""
    scope = function.scope
    trace.enter(Frame(scope, function.frame))
    bound = function.bound or ([scope.parent.any_instance] if scope.takes_self() else [])
    helpers.bind_arguments(trace, bound, None)
    contents.receive(trace, len(bound), event)
    return helpers.run_body(trace)


def write_filter(trace, function, event):
    before = trace.checkpoint()
    results = helpers.run_one_of(
        trace,
        [*function.overrides, function],
        lambda each: rows.picked(trace, deliver(trace, each, event)),
    )
    result = contents.agreed(results)
    condition = conditions.NEVER if trace.route.is_void else conditions.truth(trace, result)
    if not trace.announcements(before.steps) and not trace.edited_keys:
        rows.insist_on_a_way(trace, before, result)
        trace.drop_steps(before)
    node = function.scope.node
    source = node.body if isinstance(node, ast.Lambda) else node.name
    trace.exits += trace.branch(condition, source)


def write_gates(trace, listener, is_once):
    """Writes the conditions that are outside a handler's body, and returns their exits."""
    refusals = []
    for function in listener.subscriber.filters:
        rows.attempt(trace, partial(write_filter, trace, function, listener.event))
    if listener.subscriber.has_unreadable_filter:
        refusals += trace.branch(conditions.OPAQUE, "its filter lets it run")
    if is_once:
        refusals += trace.branch(conditions.OPAQUE, "it hasn't run before")
    return refusals + decorators.write_guards(trace, listener.function)


class Findings:
    def __init__(self, program):
        self.program = program
        self.subscriptions = []
        self.announced = set()
        self.warnings = set()
        self.namesakes = set()
        self.visited = set()
        self.roots = set()  # The scopes that have been read for their own sake.
        self.made, self.untold = set(), set()
        self.subscribed = set()
        self.late_listeners = []  # Those that a handler subscribes as it runs.

    def read(self, scope):
        trace = Trace(self.program, scope)
        helpers.run_for_any_object(trace)
        if scope.is_special() and scope.name not in FOLLOWED_METHODS:
            if trace.announcements() or trace.listeners:
                trace.warn(scope.node, doubts.WHEN_METHOD_RUNS)
        self.roots.add(scope)
        self.gather(trace)
        for listener in trace.listeners:
            self.read_handler(listener, listener.subscriber.is_once)

    def read_plugins(self):
        makers = plugins.Makers(self.program, set(self.made))
        for constructor, kinds in plugins.constructors(self.program).items():
            if self.untold or not makers.made.issuperset(kinds):
                self.read_plugin(makers, constructor, kinds)

    def read_plugin(self, makers, constructor, kinds):
        """A constructor that has been read for its own sake stands for one object of any class."""
        trace, is_counted = Trace(self.program, constructor), constructor in self.roots
        helpers.run_for_any_object(trace)
        if not trace.listeners:
            return
        pairs = [(call, x) for call in self.untold for x in kinds if makers.may_make(call, x)]
        if pairs or sum(map(makers.may_be_made_outside, kinds)) > int(is_counted):
            is_in_a_loop = any(call.is_in_a_loop for call, _ in pairs)
            message = doubts.ON_EACH_ROUND if is_in_a_loop else doubts.HOW_MANY_OBJECTS
            self.warnings |= {Warning(each.subscriber.place, message) for each in trace.listeners}
        if not is_counted and any(kind not in makers.made for _, kind in pairs):
            self.read(constructor)

    def read_late_listeners(self):
        while self.late_listeners:
            listener = self.late_listeners.pop(0)
            self.warnings.add(Warning(listener.subscriber.place, doubts.ON_EACH_RUN))
            if listener.identity() not in self.subscribed:
                self.read_handler(listener, is_once=False)

    def read_handler(self, listener, is_once):
        scope = listener.function.scope
        trace = Trace(self.program, scope, is_handler=True)
        trace.values |= listener.captured
        refusals = write_gates(trace, listener, is_once)
        decorators.warn_of_wrappers(trace, listener.function)
        deliver(trace, listener.function, listener.event)
        trace.land(refusals + trace.exits)
        if Step.work not in trace.steps and not trace.announcements():
            trace.add(Step.work)  # Even an empty handler runs.

        self.gather(trace)
        self.late_listeners += trace.listeners
        self.subscribed.add(listener.identity())
        handler = Handler(scope.full_name(), scope.place(scope.node))
        edits = self.note_edits(listener.event, trace)
        subscription = Subscription(listener.event, handler, trace.steps, is_once, edits)
        self.subscriptions.append(subscription)

    def note_edits(self, event, trace):
        if not trace.edited_keys:
            return None
        self.program.lessons.edited_keys.add(templates.of_pattern(event), trace.edited_keys)
        if None in trace.edited_keys:
            return Edits.anything
        return Edits.fields(sorted(trace.edited_keys))

    def gather(self, trace):
        for each in trace.announcements():
            if isinstance(each.event, Name.fixed):
                self.announced.add(Mention(each.event._0, each.place))
        self.visited |= trace.visited
        self.made |= trace.plugins.made
        self.untold.update(trace.plugins.untold)
        self.warnings |= trace.warnings
        self.namesakes |= trace.namesakes
        self.warnings.update(subscriber.missing_handler() for subscriber in trace.unattached)

    def scripts(self):
        warnings = self.warnings | namesakes.warnings_of(self.program, self.namesakes)
        return Scripts(self.subscriptions, sorted(self.announced), sorted(warnings))
