"""What one part of the reader keeps for the length of a Trace.

Going back to a Checkpoint undoes none of it, but for shortening the list of running helpers.
"""


class TableState:
    """This is rows.py's. tables.py adds the tested picks, and contents.py the unread defaults."""

    def __init__(self):
        self.picks = ()  # Each lookup whose ways are being written, and the current one of those.
        self.nested_ways = 0  # How many have been written inside another lookup's.
        self.failed_picks = set()  # The picks on which a key has turned out to be missing.
        self.tested_picks = set()  # Those that have settled an `in`.
        self.unread_defaults = set()  # The fields that `get` has read with an unknown default.


class PluginState:
    """This is plugins.py's. calls.py adds the classes that are made."""

    def __init__(self):
        self.made = set()  # The classes that have been called.
        self.untold = []  # The calls that may be of others.
        self.defining = None  # The class whose hooks are running.


class HelperState:
    """This is helpers.py's. calls.py counts the guesses."""

    def __init__(self):
        self.running = []  # The scopes of the helpers that are being written out.
        self.call_count = 0  # How many have been, in all.
        self.guesses = 0  # How many of those that are running were found by their name alone.
        self.recursive_calls = None  # Inside a recursion, the helpers that it has reached.
        self.quiet_calls = {}  # The results of the calls that had no effects.
