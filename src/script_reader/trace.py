"""The record of one walk through a module, a function or a handler."""
from dataclasses import dataclass

from stet import Step, Warning


@dataclass(eq=False)
class Frame:
    """One call of a function, or the body of a module or a class."""

    scope: object
    parent: "Frame | None" = None


class Trace:
    def __init__(self, program, scope):
        self.program = program
        self.frame = Frame(scope)
        self.steps = []
        self.values = {}  # Each variable's symbol, by its frame and name.
        self.listeners = []
        self.unattached = []  # Subscriptions that haven't been given a handler.
        self.warnings = set()

    def place(self, node):
        return self.frame.scope.place(node)

    def warn(self, node, message):
        self.warnings.add(Warning(self.place(node), message))

    def add(self, step):
        self.steps.append(step)

    def announcements(self, start=0):
        return [step._0 for step in self.steps[start:] if isinstance(step, Step.announce)]

    def set(self, key, symbol):
        self.values[key] = symbol
