"""Has Python really import a folder of scripts, and holds the folder's report to what happened.

The scripts get their bus from `rig`, a library that the report can't see into. They start at the
event "go", and announce "mic" with a field `who` wherever they want to be counted.
"""
import ast
import re
import subprocess
import sys
import tempfile
from collections import Counter
from pathlib import Path

from harness import write_files

RIG = """
import sys
heard, handlers = [], []
def coin(number): return sys.argv[1][number] == 'y'
class bus:
  def on(event, handler): handlers.append((event, handler))
  def emit(event, **fields):
    if event == 'mic': heard.append(fields['who'])
    for wanted, handler in handlers:
      if wanted == event: handler()
"""
MAIN = "import deck, rig; rig.bus.emit('go'); print(rig.heard)"


def really_heard(files, coins=("",)):
    """Returns who announced, for each way for the coins to fall on which deck.py can be loaded."""
    with tempfile.TemporaryDirectory(dir=".") as folder:
        write_files(folder, files)
        Path(folder, "rig.py").write_text(RIG)
        commands = [[sys.executable, "-BS", "-c", MAIN, each] for each in coins]
        runs = [subprocess.run(each, cwd=folder, capture_output=True) for each in commands]
    return [Counter(ast.literal_eval(run.stdout.decode())) for run in runs if run.returncode == 0]


def shown_in(report):
    """Returns who announces in the tree, where "?" is anyone."""
    return Counter(re.findall(r'─ mic \{who="?([^"}]*)', report.text))


def check_exact(report, heard):
    assert not report.has_warnings and shown_in(report) == heard, f"it heard {heard}"


def check_covers(report, heard):
    shown = shown_in(report)
    assert report.has_warnings or (heard - shown).total() <= shown["?"], f"it heard {heard}"
