"""What reading one part of the scripts turns up about another, which may have been read already.

These only grow, and survey.py reads everything again until they stop.
"""
from collections import defaultdict

from .templates import Facts, of_pattern


class Lessons:
    def __init__(self):
        self.wrappers = defaultdict(set)  # By scope. decorators.py adds them.
        self.edited_keys = Facts()  # Those that an event's handlers change. survey.py adds them.
        self.bundles = Facts()  # How an event's announcements pass a lone value. bus.py adds them.
        self.bundled_events = set()  # The templates whose bundles matter to some handler.

    def bundles_of(self, event):
        self.bundled_events.add(of_pattern(event))
        return self.bundles.about(of_pattern(event))

    def size(self):
        bundles = map(self.bundles.about, self.bundled_events)
        return self.edited_keys.size() + sum(map(len, [*self.wrappers.values(), *bundles]))
