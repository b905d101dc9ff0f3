#!/usr/bin/env python3
"""Holds reports on scripts that use lower(), upper() and strip() to what Python really does."""
from itertools import product

from harness import Report
from trials import HEADER, Bus, fill, runs_of_mute

METHODS = [".lower()", ".upper()", ".strip()"]
CHAINS = ["".join(each) for size in (1, 2, 3) for each in product(METHODS, repeat=size)]


def test_results():
    """The proofs take these answers as given, since the code and its claims share them."""
    cases = list(product([f"{char}a {char}B{char}" for char in map(chr, range(128))], METHODS))
    cases += product(["", " \t", " \n!bRb x\r\n", "\xa0É ", "Straße", "\u212a", "İ"], CHAINS)
    cases += product([7, 0.5, True, None], METHODS)
    script, allowed = "", []
    for at, (value, chain) in enumerate(cases):
        is_text = isinstance(value, str)
        wanted = eval(f"value{chain}") if is_text else str(value)
        script += f"on('go', lambda: emit('e{at}', {value!r}))\n"
        script += f"on('e{at}', lambda a: emit('same{at}') if a{chain} == {wanted!r} "
        script += f"else emit('other{at}'))\n"
        known, unknown = [(True, False)] * is_text, [(True, True)]
        allowed.append(known if is_text and value.isascii() else known + unknown)

    reached = Report({"show.py": script}, "go").unsubscribed_in_cascade
    for at, case in enumerate(cases):
        assert (f"same{at}" in reached, f"other{at}" in reached) in allowed[at], case


LISTING = """
def clean(text): return text.strip().lower()
bus.on('go', lambda: bus.emit('chat', $sent))
@bus.on('chat')
def handle($parameters):
  $body
"""

# How a text is sent, the parameters that take it, and the field.
FIELDS = [
    ("{'text': $text}", "e", "e['text']"),
    ("{'text': $text}", "e", "e.get('text', '')"),
    ("$text", "text", "text"),
    ("user=1, text=$text", "user, text", "text"),
]
BODIES = [
    "if $field.strip().lower() == '!brb': count()",
    "word = $field.strip()\nword = word.upper()\nif word != '!BRB': return\ncount()",
    "word: str = $field\nwanted = word.lower().strip() in ('!brb', '!afk')\nif wanted: count()",
    "(word := $field.lower()) and '!brb' in word and count()",
    "match $field.upper().strip():\n  case '!BRB': count()",
    "if clean($field).startswith('!b'): count()",
]


def test_listing():
    """A handler is listed just if it acts."""
    for (sent, parameters, field), body, text in product(FIELDS, BODIES, ["' !Brb '", "'!live'"]):
        parts = dict(sent=fill(sent, text=text), body=fill(body, field=field))
        script = HEADER + fill(LISTING, parameters=parameters, **parts)
        report = Report({"show.py": script}, "go")
        with report.explaining(body):
            acts = runs_of_mute(script, seed=0) > 0
            assert report.most_runs["handle"] == acts, f"whether it acts: {acts}"


def test_other_objects():
    """A fader can be lowered too, and a handler that does so isn't left out."""
    own = "class Fader:\n  def lower(self): count()\nfader = Fader()"
    library = "fader = type('Fader', (), {'lower': lambda self: count()})()"
    uses = ["level = fader.lower()", "fader.lower() and e['text'] == 'x' and count()"]
    uses += ["e['fader'].lower()"]
    for fader, use in [*product([own, library], uses), (own, "level = e['fader'].lower()")]:
        body, sent = f"{use}\nif e['text'] == 'x': count()", "{'fader': fader, 'text': ''}"
        script = f"{HEADER}{fader}\n{fill(LISTING, parameters='e', sent=sent, body=body)}"
        report = Report({"show.py": script}, "go")
        with report.explaining(use):
            assert runs_of_mute(script, seed=0) == report.most_runs["handle"] == 1


LOOP = """
@bus.on('go')
def first(e):
  if $test: bus.emit('scene', {'name': e['text']$passed})
bus.on('scene', lambda e: bus.emit('go', {'text': e['name']}))
"""
TESTS = [
    "e['text'].lower() == 'brb'",
    "e['text'].strip().upper() != 'BRB'",
    "e['text'] == 'BRB'",
    "' Brb' == e['text']",
    "e['text'].strip() in ('Brb', 'x')",
    "e['text'] != e['text'].lower()",
    "e['text'].strip().upper() != e['text']",
    "e['text'] == e['text'].lower()",
]
PASSED = ["", *METHODS, ".strip().lower()", ".lower().upper().strip()"]


def is_a_storm(script, text):
    bus = Bus()
    exec(script, {"bus": bus})
    try:
        bus.emit("go", {"text": text})
    except RecursionError:
        return True
    return False


def test_loops():
    """A loop is guarded just if no text keeps it going."""
    for test, passed in product(TESTS, PASSED):
        script = fill(LOOP, test=test, passed=passed)
        can_storm = any(is_a_storm(script, text) for text in ["brb", "BRB", " Brb", " x", "X", ""])
        report = Report({"show.py": script}, "go")
        with report.explaining(test):
            assert report.labels == {"NO GUARD once it starts" if can_storm else "guarded"}


if __name__ == "__main__":
    test_results()
    test_listing()
    test_other_objects()
    test_loops()
