"""What the test scripts share: running the built program, reading its report, and a real bus."""
import ast
import os
import re
import subprocess
import sys
import tempfile
from collections import Counter, defaultdict
from contextlib import contextmanager
from multiprocessing import Pool
from pathlib import Path

NOT_KNOWN = object()


def write_files(folder, files):
    for name, code in files.items():
        Path(folder, name).parent.mkdir(parents=True, exist_ok=True)
        Path(folder, name).write_text(code)


def run_program(files, event, start, timeout=60):
    """Returns what the built program prints. `files` has each script's code, by its name."""
    with tempfile.TemporaryDirectory(dir=".") as folder:
        write_files(folder, files)
        fields = [f"--with={name}={value}" for name, value in start.items()]
        command = [os.path.abspath(os.environ["PROGRAM"]), event, ".", *fields]
        return subprocess.check_output(command, cwd=folder, encoding="utf-8", timeout=timeout)


def large_report(handlers, script=""):
    """Returns the text of the report on "e0". Each handler is its event, its name and its lines."""
    for event, name, lines in handlers:
        script += f"@on({event!r})\ndef {name}(e):\n" + "".join(f"  {line}\n" for line in lines)
    return run_program({"show.py": script}, "e0", {}, timeout=120)


class Report:
    def __init__(self, files, event, **start):
        self.text = run_program(files, event, start)
        self.context = "".join(f"\n# {name}\n{code}\n" for name, code in files.items()) + self.text
        self.has_warnings = "\nThe report may be incomplete:" in self.text
        self.labels = set(self.find(r"loop \d+: (.*)"))
        tested = r"^  loop \d+: (?:guarded|.* as far as followed)\n((?:    .*\n)+)"
        for route in re.findall(tested, self.text, re.MULTILINE):
            assert re.search(r"\[(if|unless) ", route), f"no guard is shown\n{self.context}"

        self.most_runs = Counter()
        for count, name in self.find(r" *([\d,]+|unbounded)  (\S+)\(\).*"):
            self.most_runs[name] += float("inf" if count == "unbounded" else count.replace(",", ""))

        ruled_out = self.find(r"(\w+)(?: \{(.*)\})?: every handler's condition rules it out")
        self.ruled_out = [Pattern(event, fields) for event, fields in ruled_out]
        unsubscribed = self.find(r"(\w+): announced at (\S+), but nothing subscribes(.*)")
        self.unsubscribed = {(event, place) for event, place, _ in unsubscribed}
        self.unsubscribed_in_cascade = {event for event, _, outside in unsubscribed if not outside}

    @contextmanager
    def explaining(self, case):
        try:
            yield
        except Exception as error:
            raise AssertionError(f"case {case}: {error}\n{self.context}") from error

    def find(self, line):
        return re.findall(f"^  {line}$", self.text, re.MULTILINE)


class Pattern:
    """An event as the report describes it."""

    def __init__(self, event, fields):
        self.event, self.is_open = event, not fields or fields.endswith("…")
        pairs = [field.split("=") for field in fields.split(", ") if "=" in field]
        self.fields = {name: NOT_KNOWN if x == "?" else ast.literal_eval(x) for name, x in pairs}

    def fits(self, event, contents):
        known = {name: value for name, value in self.fields.items() if value is not NOT_KNOWN}
        return (
            event == self.event
            and all(repr(contents.get(name)) == repr(value) for name, value in known.items())
            and (self.is_open or contents.keys() <= self.fields.keys())
        )


class Storm(Exception):
    pass


class Recorder:
    """Notes what really happens. A handler calls `ran` once it's past its conditions."""

    def __init__(self, storm_depth):
        self.storm_depth = storm_depth
        self.handlers = defaultdict(list)
        self.runs = Counter()
        self.heard, self.ignored = [], []  # Each is an event and its contents.
        self.unsubscribed = set()  # Each is an event and its place.
        self.is_heard = []  # For each announcement that's under way.
        self.is_storm = False

    def ran(self, name):
        self.runs[name] += 1
        self.is_heard[-1] = True

    def deliver(self, event, contents, call):
        """Passes each of the event's handlers to `call`. The bus's `emit` calls this directly."""
        if self.is_storm or len(self.is_heard) == self.storm_depth:
            self.is_storm = True
            raise Storm
        if not self.handlers[event]:
            caller = sys._getframe(2)
            self.unsubscribed.add((event, f"{caller.f_code.co_filename}:{caller.f_lineno}"))
            return
        announced = dict(contents)
        self.is_heard.append(False)
        try:
            for handler in list(self.handlers[event]):
                call(handler)
        finally:
            is_heard = self.is_heard.pop()
        (self.heard if is_heard else self.ignored).append((event, announced))


class RecordingBus(Recorder):
    """Gives each handler the contents as one dictionary."""

    def on(self, event):
        return self.handlers[event].append

    def emit(self, event, contents=None, **fields):
        self.deliver(event, contents or fields, lambda handler: handler(contents or fields))


def check_bounds(report, real):
    """What has to hold of any run."""
    assert real.runs <= report.most_runs, f"it ran {real.runs}"
    assert not real.is_storm or "cut here" in report.text, "it was a storm"
    assert real.unsubscribed <= report.unsubscribed, f"nobody subscribes to {real.unsubscribed}"
    assert {event for event, _ in real.unsubscribed} <= report.unsubscribed_in_cascade
    for event, _ in report.unsubscribed:
        assert not real.handlers[event], f"{event} has a subscriber"
    for each in real.heard:
        assert not any(pattern.fits(*each) for pattern in report.ruled_out), f"{each} was heard"


def check_match(report, real):
    """What has to hold if the scripts only test known contents."""
    assert real.is_storm == ("cut here: NO GUARD" in report.text), f"storm: {real.is_storm}"
    if real.is_storm:
        return
    assert real.runs == report.most_runs, f"it ran {real.runs}"
    assert "Loops: none" in report.text
    assert {event for event, _ in real.unsubscribed} == report.unsubscribed_in_cascade
    for each in real.ignored:
        assert any(pattern.fits(*each) for pattern in report.ruled_out), f"{each} was unheard"
    for pattern in report.ruled_out:
        assert any(pattern.fits(*each) for each in real.ignored), f"{pattern.event} wasn't unheard"


def kinds_of(report, real):
    has_repeat = real.runs.total() > len(real.runs)
    kinds = ["storm" if real.is_storm else "repeat" if has_repeat else "plain"]
    return kinds + ["ruled out"] * bool(report.ruled_out) + ["unheard"] * bool(real.unsubscribed)


def try_seeds(check, count, wanted):
    """`check` returns the kinds of case that a seed made. An argument sets how many to try."""
    with Pool(2) as pool:
        results = pool.imap(check, range(int(sys.argv[1]) if sys.argv[1:] else count))
        kinds = Counter(kind for result in results for kind in result)
    assert kinds.keys() >= wanted, f"the generated scripts should include {wanted - kinds.keys()}"
