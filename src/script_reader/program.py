"""What all of the walks through the scripts share."""
from functools import cached_property

from . import relevance, timers
from .index import Index
from .lessons import Lessons
from .modules import Finder


class Program:
    def __init__(self, trees, other_files, verbs):
        # Each of these is made from those before it, and is ready before any script is read.
        self.index = Index(trees, verbs)
        self.finder = Finder(self.index, other_files)
        self.timers = timers.find(self.index)
        self.callback_names = relevance.callback_names(self.index, self.timers)

        # These grow as the scripts are read. An attribute that's given a relevant function
        # becomes relevant too.
        self.relevance = relevance.to_the_bus(self.index, self.timers, self.callback_names)
        self.lessons = Lessons()
        self.caches = Caches()

    @cached_property
    def subscribers(self):
        return relevance.Relevance(self.index.scopes.values(), self.index.verbs.subscribe)


class Caches(dict):
    """Holds one object of each module's own Cache class, made when it's first asked for."""

    def __missing__(self, kind):
        self[kind] = kind()
        return self[kind]
