#!/usr/bin/env python3
"""Among folders that are full of scripts with the same names, the report takes Python's choice."""
import random

from harness import Report, try_seeds
from projects import check_exact, really_heard

RIG = "from rig import bus\n"
FOLDERS = ["", "show/", "show/cam/", "show/cam/deep/", "show/mic/", "cam/"]
NAMES = ["helpers", "cam"]

# $whole is a dotted name, which may be relative. $last is its last part, and $rest is the others.
RELATIVE_FORMS = [
    ("from $whole import cut, WHO", ""),
    ("from $whole import *", ""),
    ("from $rest import $last", "$last."),
    ("from $rest import $last as it", "it."),
]
FORMS = RELATIVE_FORMS + [("import $whole", "$whole."), ("import $whole as it", "it.")]


def scripts(rng):
    """Each says who it is. Some only hold a value, and have nothing to do with the bus."""
    paths = [folder + name for folder in FOLDERS for name in [*NAMES, "helpers/__init__"]]
    paths += [folder + "__init__" for folder in FOLDERS if folder]
    cut = rng.choice(["def cut(): bus.emit('mic', who=WHO)", "def cut(): pass"])
    header = RIG if "bus" in cut else ""
    return {f"{each}.py": f"{header}WHO = {each!r}\n{cut}" for each in paths if rng.random() < 0.6}


def an_import(rng, folder, files):
    """Returns a statement that names one of the scripts, and the prefix of that one's names."""
    parts = rng.choice(list(files)).removesuffix(".py").removesuffix("/__init__").split("/")
    dots = ""
    if folder and rng.random() < 0.5:
        dots, parts = "." * rng.randint(1, folder.count("/")), parts[rng.choice([-1, -1, -2]):]
        parts = parts[:rng.choice([0, 2, 2, 2])]
    forms = RELATIVE_FORMS if dots else FORMS
    has_rest = len(parts) > 1 or dots and parts
    form = rng.choice([each for each in forms if has_rest or "$rest" not in each[0]])
    words = {"$whole": dots + ".".join(parts), "$rest": dots + ".".join(parts[:-1])}
    words["$last"] = "".join(parts[-1:])
    for word, text in words.items():
        form = [each.replace(word, text) for each in form]
    return form


def check(seed):
    rng = random.Random(seed)
    files, folder = scripts(rng), rng.choice(FOLDERS)
    statement, prefix = an_import(rng, folder, files)
    press = f"def press(): {prefix}cut(); bus.emit('mic', who={prefix}WHO)\nbus.on('go', press)"
    files[f"{folder}main.py"] = f"{RIG}{statement}\n{press}"
    files["deck.py"] = f"import {folder.replace('/', '.')}main"
    runs = really_heard(files)
    if not runs:
        return []

    [heard], kinds = runs, ["relative" if "from ." in statement else "absolute"]
    views = [files, {f"work/{name}": code for name, code in files.items()}]
    if all(name.startswith("show/") for name in [folder, *heard]):
        inside = [name for name in files if name.startswith("show/")]
        views.append({name.removeprefix("show/"): files[name] for name in inside})
        kinds.append("from inside")
    for view in views:
        report = Report(view, "go")
        with report.explaining(seed):
            check_exact(report, heard)
    return kinds + ["package"] * any(name.endswith("__init__") for name in heard)


if __name__ == "__main__":
    try_seeds(check, 200, {"relative", "absolute", "from inside", "package"})
