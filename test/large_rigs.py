#!/usr/bin/env python3
"""Runs the built program on rigs with very many scripts, plugins and timers."""
from harness import Report

RIG = "from rig import bus, obs\n"


def test_folders(count=500):
    """Each folder has an actions.py, and deck.py imports them all."""
    code = RIG + "def run(): bus.emit('mic', who={})"
    files = {f"cam{n}/actions.py": code.format(n) for n in range(count)}
    lines = [f"from cam{n} import actions as cam{n}" for n in range(count)]
    lines += [f"bus.on('go', lambda: cam{n}.run())" for n in range(count)]
    report = Report(files | {"deck.py": RIG + "\n".join(lines)}, "go")
    assert all(f"mic {{who={n}}}" in report.text for n in range(count)) and not report.has_warnings


def test_stars(count=100):
    """Each script takes everything from all of the earlier ones, and replaces one value."""
    files = {}
    for n in range(count):
        stars = "".join(f"from s{earlier} import *\n" for earlier in range(n))
        files[f"s{n}.py"] = f"{RIG}{stars}LAST = V{n} = {n}\n"
    files[f"s{count - 1}.py"] += "bus.on('go', lambda: bus.emit('mic', first=V0, last=LAST))"
    assert f"mic {{first=0, last={count - 1}}}" in Report(files, "go").text


def test_plugins(count=500):
    """Each subclass replaces two methods, one of which calls the other."""
    script = RIG + "class Plugin:\n  def __init__(self): bus.on('go', self.handle)\n"
    script += "  def handle(self, e): self.wants(e) and bus.emit('mic')\n"
    methods = "  def wants(self, e): return self.key() == e['key']\n  def key(self): return {}\n"
    script += methods.format(-1)
    script += "".join(f"class P{n}(Plugin):\n{methods.format(n)}" for n in range(count))
    report = Report({"deck.py": script + "for cls in Plugin.__subclasses__(): cls()"}, "go", key=2)
    assert "mic  [if self.wants(e)" in report.text and "a loop subscribes this" in report.text


def test_timers(count=2000):
    lines = [f"bus.on('go', lambda e: Timer({n}, ACTIONS[e['key']]).start())" for n in range(count)]
    report = Report({"deck.py": RIG + "\n".join(lines)}, "go")
    assert report.text.count("can't tell which function is called here") == count


if __name__ == "__main__":
    test_folders()
    test_stars()
    test_plugins()
    test_timers()
