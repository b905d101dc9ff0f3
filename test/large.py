#!/usr/bin/env python3
"""Runs the built program on cascades with far too many routes to list one by one."""
from harness import large_report as report


def test_layers():
    """2,000 handlers, where each of 100 layers runs the next one 20 times."""
    text = report((f"e{n // 20}", f"h{n}", [f"emit('e{n // 20 + 1}')"]) for n in range(2000))
    assert f"{20**99:,}  h1999()" in text


def test_tangle():
    """100 events that all announce each other."""
    text = report((f"e{n}", f"h{n}", [f"emit('e{m}')" for m in range(100)]) for n in range(100))
    assert text.count("cut here: NO GUARD") == 100 * 100 - 99


def test_marks(count=10):
    """Each handler adds its own mark to the contents, so every set of marks is announced."""
    handlers = [("e0", "start", ["emit('e1')"])]
    for n in range(count):
        handlers.append(("e1", f"h{n}", [f"if not e.get('m{n}'): emit('e1', dict(e, m{n}=True))"]))
    assert "Loops: none" in report(handlers)


def test_changes(count=12):
    """Each handler changes its own field, so a loop can go round with any set of them changed."""
    for guard, label in [("e['n{}'] < 3", "guarded"), ("e['on']", "NO GUARD once it starts")]:
        lines = [f"if {guard.format(n)}: emit('e0', dict(e, n{n}=now()))" for n in range(count)]
        text = report(("e0", f"h{n}", [line]) for n, line in enumerate(lines))
        assert text.count(f": {label}\n") == 2**count - 1


def test_conversions(count=10):
    """Each handler lowers its own field if it has to, so any set of them may have been lowered."""
    line = "if e['n{0}'] != e['n{0}'].lower(): emit('e0', dict(e, n{0}=e['n{0}'].lower()))"
    text = report(("e0", f"h{n}", [line.format(n)]) for n in range(count))
    assert text.count(": guarded\n") == 2**count - 1


def test_long_handler():
    """One handler with 300 branches, of which only one is taken."""
    branches = ["if a: pass"] + [f"elif e['key'] == {n}: emit('e1')" for n in range(300)]
    assert "1  last()" in report([("e0", "first", branches), ("e1", "last", ["pass"])])


def test_growth(count=1000):
    """A short script gives a short report, even if what it builds grows on each round of a loop."""
    rounds = [
        "ok = ok and word not in e['text']",
        "ok = not ok",
        "ok = (ok and e['a']) or (not ok and e['b'])",
        "d['ok'] = d['ok'] and not d['ok']",
        "text = text + text",
        "text = (text, text)",
        "ok = ok.lower()",
        "text = f'{ok}'; ok = text",
        "text = ok = f'{ok - 1}'",
        "text = ok = ok - ok",
        "ok = f'{ok}{word}'; word == '9' and emit(ok)",
        "text = text + ('a' if ok else 'b')",
        "ok = {'a': 'b', 'b': 'a'}.get(ok, ok)",
        "if word in e['text']: emit('e1'); return",
    ]
    for line in rounds:
        lines = ["ok, text, d = e['ok'], 'ab', {'ok': e['ok']}"]
        lines += [f"for word in {[str(n) for n in range(count)]}:", f"  {line}"]
        lines += ["if ok or d['ok']: emit('e1', text)"]
        text = report([("e0", "first", lines), ("e1", "last", ["pass"])])
        assert "1  last()" in text and len(text) < 200 * count, line


def test_doubling_helpers(count=40):
    """Each helper calls the next one twice, so there are too many calls to write out."""
    lines = [f"def f{n}(): f{n + 1}(); f{n + 1}()" for n in range(count)]
    lines += [f"def f{count}(): emit('e1')", "f0()"]
    text = report([("e0", "first", lines), ("e1", "last", ["pass"])])
    assert "unbounded  last()" in text and "too many calls" in text


def test_literals():
    """Python can parse these, but not write them out again."""
    for literal in ["0x" + "f" * 5000, 'f"""{\'\x01\'}"""']:
        uses = [f"if e == {literal}:", f"for n in {literal}:", f"match {literal}:\n    case 1:"]
        assert "e1" in report([("e0", "first", [f"{use} emit('e1')" for use in uses])])


def test_tables(count=200):
    """Ten lookups of one unknown key, in a row, through variables and in one announcement."""
    tables = "".join(f"T{t} = { {n: f'b{n}' for n in range(count)} }\n" for t in range(10))
    in_a_row = [f"emit(T{t}[e['key']])" for t in range(10)]
    kept = [f"n{t} = T{t}.get(e['key'], 'b0')" for t in range(10)]
    kept += [f"emit(n{t})" for t in range(10)]
    together = ["emit(T0[e['key']], " + ", ".join(f"T{t}[e['key']]" for t in range(1, 10)) + ")"]
    inline = [f"emit({ {n: f'b{n}' for n in range(count)} }[e['key']])"] * 10
    for lines, most in [(in_a_row, 10), (kept, 10), (together, 1), (inline, 10)]:
        text = report([("e0", "press", lines), ("b*", "last", ["pass"])], tables)
        assert f"{most}  last()" in text and text.count("if e['key'] == 199") == most

    # Each row's own handler presses a button again.
    handlers = [(f"b{n}", f"h{n}", [f"emit('e0', key={(n + 1) % count})"]) for n in range(count)]
    assert "loop 1: NO GUARD\n" in report([("e0", "press", in_a_row), *handlers], tables)


def test_checks(count=200):
    """A loop goes through ten lookups, whose tables have all or only half of the checked keys."""
    tables = f"ALL = { {n: 'b' for n in range(count)} }\n"
    tables += f"HALF = { {n: 'b' for n in range(0, count, 2)} }\n"
    for checked, label in [("HALF", "NO GUARD"), ("ALL", "guarded")]:
        lines = [f"if e['key'] in {checked}: emit(ALL[e['key']], HALF[e['key']])"] * 10
        text = report([("e0", "press", [*lines, "emit('e0', key=pick())"])], tables)
        assert f"loop 1: {label}\n" in text and ("198]]\n" in text) == (label == "guarded")


def test_many_keys(count=20):
    """Lookups of ten different keys in one announcement have too many combinations to write."""
    lines = ["emit('e1', " + ", ".join(f"T[e['k{t}']]" for t in range(10)) + ")"]
    start = ["emit('keys', " + ", ".join(f"k{t}={count - 1}" for t in range(10)) + ")"]
    handlers = [("e0", "first", start), ("keys", "press", lines), ("e1", "last", ["pass"])]
    assert "1  last()" in report(handlers, f"T = { {n: n for n in range(count)} }\n")


def test_patterns(count=2000):
    """Each handler has its own pattern."""
    lines = [f"emit('x.{n}.y')" for n in range(count)]
    handlers = [(f"{'x*'[n % 2]}.{n}.*", f"h{n}", ["pass"]) for n in range(count)]
    assert report([("e0", "first", lines), *handlers]).count("\n  1  h") == count


if __name__ == "__main__":
    test_layers()
    test_tangle()
    test_marks()
    test_changes()
    test_conversions()
    test_long_handler()
    test_growth()
    test_doubling_helpers()
    test_literals()
    test_tables()
    test_checks()
    test_many_keys()
    test_patterns()
