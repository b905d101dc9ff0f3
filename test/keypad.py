"""Runs a generated script whose events each have a field `key`, as the tests of tables do."""
from harness import RecordingBus, Storm

EVENTS = ["go", "scene", "mic", "screen"]
KEYS = [1, 2, "a", "b"]
STORM_DEPTH = len(EVENTS) * len(KEYS) + 1


class ForgivingBus(RecordingBus):
    """A handler's missing key ends that handler alone."""

    def on(self, event):
        def subscribe(handler):
            def call(contents):
                try:
                    handler(contents)
                except KeyError:
                    pass

            self.handlers[event].append(call)

        return subscribe


def execute(script, rng, key):
    bus = ForgivingBus(STORM_DEPTH)
    names = {"bus": bus, "ran": bus.ran, "coin": lambda: rng.random() < 0.5}
    exec(compile(script, "show.py", "exec"), names | {"fresh": lambda: rng.choice(KEYS)})
    try:
        bus.emit("go", key=key)
    except Storm:
        pass
    return bus
