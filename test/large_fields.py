#!/usr/bin/env python3
"""Runs the built program on cascades whose worked-out fields take very many values."""
from harness import large_report as report

START = ("e0", "start", ["emit('e1', n=0, t='')"])
GROWING = ["n=e['n'] + {}", "t=e['t'] + '.{}'"]


def test_countdown(count=2900):
    """It's about as long as any that's followed to its end."""
    tick = ("e1", "tick", [f"if e['n'] < {count}: emit('e1', n=e['n'] + 1)"])
    assert f"{count:,}  tick()" in report([START, tick])


def test_giving_up(count=100):
    """Fields that never stop growing leave a short report, however their loops are made."""
    for field in GROWING:

        def send(to, step=1):
            return f"emit('e{to}', dict(e, {field.format(step)}))"

        events = range(1, count + 1)
        ring = [(f"e{n}", f"h{n}", [send(n % count + 1)]) for n in events]
        apart = [(f"e{n}", f"h{n}", [send(n)]) for n in events]
        apart += [("e0", "more", [f"emit('e{n}', n=0, t='')" for n in events])]
        branching = [("e1", f"h{n}", [send(1, n)]) for n in events]
        named = [("e1*", "h", [f"emit(f\"e1{{e['n']}}{{e['t']}}\", dict(e, {field.format(1)}))"])]
        for handlers in [ring, apart, branching, named]:
            text = report([START, *handlers])
            assert "=?" in text and len(text) < 2000 * count


def test_growing_tangle(count=100):
    """100 events that all announce each other, and each announcement adds something of its own."""
    for field in GROWING:
        handlers = [START]
        for n in range(1, count + 1):
            lines = [f"emit('e{m + 1}', {field.format(n * count + m)})" for m in range(count)]
            handlers.append((f"e{n}", f"h{n}", lines))
        assert "loop 1: NO GUARD\n" in report(handlers)


def test_counted_layers():
    """2,000 handlers are given each value of a counter that never stops."""
    handlers = [(f"e{n // 20 + 1}", f"h{n}", [f"emit('e{n // 20 + 2}', e)"]) for n in range(2000)]
    text = report([START, ("e1", "tick", ["emit('e1', n=e['n'] + 1)"]), *handlers])
    assert "unbounded  h1999()" in text


def test_many_counters(count=10):
    """Each handler tests and counts its own field, so any set of them may be given up on."""
    start = ("e0", "start", ["emit('e1', " + ", ".join(f"n{n}=1" for n in range(count)) + ")"])
    for guard, label in [("", "NO GUARD as far as followed"), (" and busy()", "guarded")]:
        line = "if e['n{0}'] > 0{1}: emit('e1', dict(e, n{0}=e['n{0}'] + 1))"
        text = report([start, *(("e1", f"h{n}", [line.format(n, guard)]) for n in range(count))])
        assert text.count(f": {label}\n") == 2**count - 1


if __name__ == "__main__":
    test_countdown()
    test_giving_up()
    test_growing_tangle()
    test_counted_layers()
    test_many_counters()
