"""The record of one walk through a module, a function or a handler."""
import ast
from dataclasses import dataclass, replace

from stet import Branch, Condition, Role, Step, Warning

from . import checks, rows
from .conditions import ALWAYS, NEVER, OPAQUE
from .contents import Dictionary, either
from .routes import Route, meet
from .states import HelperState, PluginState, TableState
from .symbols import UNKNOWN
from .syntax import source_of

RESULT = "return"  # The variable for a call's result, under a name that no script can use.


@dataclass(eq=False)
class Frame:
    """One call of a function, or the body of a module or a class."""

    scope: object
    parent: "Frame | None" = None
    at: tuple | None = None  # The position of the statement that it has got to.


@dataclass
class Exit:
    """A jump or a branch whose target hasn't been written yet."""

    at: int
    values: dict
    route: Route
    kind: type | None = None  # The kind of statement that made it, such as ast.Return.


@dataclass
class Checkpoint:
    """An earlier state of a Trace. The numbers are the sizes of its lists."""

    frame: Frame
    is_live: bool
    route: Route
    values: dict
    unattached: list
    steps: int
    listeners: int
    running: int
    writes: int
    untold: int


class Trace:
    def __init__(self, program, scope, is_handler=False, at=None):
        self.program, self.index = program, program.index
        self.root = scope
        self.is_handler = is_handler

        # The steps so far, and what holds where they've got to.
        self.steps = []
        self.is_live = True  # False just after a jump, where nothing can arrive.
        self.route = Route()
        self.exits = []  # Each return, raise, break and continue that hasn't landed.
        self.values = {}  # Each variable's symbol, by its frame and name.
        self.writes = []  # The keys of `values`, each time that one is set.
        self.short_loops = frozenset()  # The running `for` loops that have only one round.

        # Where a statement does work, as statements.py decides.
        self.actions = set()  # The expressions that are work wherever they're evaluated.
        self.conversions = set()  # The calls like `lower()` that are work unless they're on text.
        self.early_work = None  # The step for a statement's work, until some of that is done.

        # A handler's own event, which contents.py follows.
        self.received = None  # The Dictionary of its contents.
        self.edited_keys = set()  # The keys that it changes there. None stands for any key.

        # What survey.py gathers when the walk is over.
        self.listeners = []
        self.unattached = []  # Subscriptions that haven't been given a handler.
        self.warnings = set()
        self.namesakes = set()  # The calls that may turn out to need a warning.
        self.visited = set()  # The scopes that have been entered.

        self.tables, self.plugins, self.helpers = TableState(), PluginState(), HelperState()
        self.first_frame = Frame(scope, at=at)
        self.enter(self.first_frame)

    def enter(self, frame):
        self.frame = frame
        self.visited.add(frame.scope)
        for name in frame.scope.parameter_names:
            self.bind(name, UNKNOWN)

    def place(self, node):
        return self.frame.scope.place(node)

    def warn(self, node, message):
        if not (self.tables.picks and self.route.is_void):  # It's for another row.
            self.warnings.add(Warning(self.place(node), message))

    def add(self, step):
        if self.is_live:
            self.steps.append(step)

    def begin_work(self):
        self.early_work = len(self.steps) if self.is_live else None
        self.add(Step.work)

    def branch(self, condition, source, role=Role.test):
        """Goes on where the condition holds, and returns the exits for where it doesn't."""
        if not self.is_live:
            return []
        text = source if isinstance(source, str) else source_of(source)
        if self.helpers.recursive_calls is not None and condition != Condition.has_items:
            condition = OPAQUE  # One call of a helper stands for all, so it can't be ruled out.
        self.add(Step.branch(Branch(condition, text, None, role)))
        holds, fails = checks.found_by(condition) if role == Role.test else ({}, {})
        failed = Exit(len(self.steps) - 1, dict(self.values), self.route.finding(fails))
        self.route = self.route.finding(holds)
        if condition is ALWAYS:
            failed.route = replace(self.route, is_void=True)
        elif condition is NEVER:
            self.route = replace(self.route, is_void=True)
        return [failed]

    def abort(self, source):
        """Raises in the middle of an expression. The rest is void, as is work that hasn't begun."""
        put_off = [self.steps.pop()] if self.early_work == len(self.steps) - 1 else []
        self.exits += [replace(each, kind=ast.Raise) for each in self.branch(NEVER, source)]
        self.steps += put_off
        self.early_work = None

    def change_branch(self, at, **changes):
        self.steps[at] = Step.branch(self.steps[at]._0._replace(**changes))

    def skip(self, start, end):
        """Puts a jump in place of the branch at `start`. No step moves, so all exits hold."""
        self.steps[start] = Step.jump(end)

    def is_abort(self, exit):
        return exit.kind is ast.Raise and isinstance(self.steps[exit.at], Step.branch)

    def leave(self, kind=None):
        """Jumps away from here, and returns the exits."""
        if not self.is_live:
            return []
        self.add(Step.jump(None))
        self.is_live = False
        return [Exit(len(self.steps) - 1, dict(self.values), self.route, kind)]

    def land(self, exits):
        """Makes these exits lead here."""
        for each in exits:
            match self.steps[each.at]:
                case Step.branch(branch):
                    self.steps[each.at] = Step.branch(branch._replace(otherwise=len(self.steps)))
                case _:
                    self.steps[each.at] = Step.jump(len(self.steps))
            if not self.is_live or self.route.is_void and not each.route.is_void:
                self.route, self.values = each.route, each.values
            elif self.route.is_void == each.route.is_void:
                self.route, self.values = meet(self.route, self.values, each.route, each.values)
            self.is_live = True

    def take_exits(self, start, kind):
        """Removes and returns the exits of one kind that were made since step `start`."""
        taken, kept = [], []
        for each in self.exits:
            (taken if each.at >= start and each.kind is kind else kept).append(each)
        self.exits = kept
        return taken

    def choose(self, condition, source, then, otherwise):
        """Writes an if and an else, whose steps are written by two functions."""
        failed = self.branch(condition, source)
        then()
        done = self.leave()
        self.land(failed)
        otherwise()
        self.land(done)

    def announcements(self, start=0):
        return [step._0 for step in self.steps[start:] if isinstance(step, Step.announce)]

    def get(self, key):
        return rows.picked(self, self.values.get(key))

    def set(self, key, symbol):
        self.values[key] = symbol
        self.writes.append(key)

    def forget(self, keys):
        for key in set(keys):
            self.set(key, UNKNOWN)

    def bind(self, name, symbol):
        self.set((self.frame, name), self.index.unless_mutated(name, symbol) or either(symbol))

    def checkpoint(self):
        sizes = len(self.steps), len(self.listeners), len(self.helpers.running), len(self.writes)
        state = self.frame, self.is_live, self.route, dict(self.values), [*self.unattached]
        return Checkpoint(*state, *sizes, len(self.plugins.untold))

    def has_effects_since(self, before):
        return (
            len(self.steps) > before.steps
            or len(self.listeners) > before.listeners
            or self.unattached != before.unattached
            or bool(self.edited_since(before))
        )

    def edited_since(self, before):
        """Returns the dictionaries that were there before, and have been changed."""
        writes = self.writes[before.writes:]
        return [key for key in writes if isinstance(key, Dictionary) and key in before.values]

    def drop_steps(self, before):
        del self.steps[before.steps:]
        self.exits = [each for each in self.exits if each.at < before.steps]
        self.is_live, self.route, self.early_work = before.is_live, before.route, None

    def restore(self, before):
        self.drop_steps(before)
        del self.listeners[before.listeners:], self.helpers.running[before.running:]
        self.frame, self.values = before.frame, dict(before.values)
        self.unattached = [*before.unattached]
