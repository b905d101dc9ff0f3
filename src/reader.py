"""The Python side of reader.stet."""
import ast
import sys
import warnings

from script_reader.program import Program
from script_reader.survey import survey
from stet import Scripts, Source, Unparsable, Verbs

# Each level of a script's nesting takes several of the reader's frames.
sys.setrecursionlimit(3000)

# A script's doubtful escapes and the like aren't this program's to report.
warnings.simplefilter("ignore")


def parse(source: Source) -> ast.Module:
    try:
        return ast.parse(source.code)
    except SyntaxError as error:
        place = f"{source.name}:{error.lineno}" if error.lineno else source.name
        raise Unparsable(f"{place}: {error.msg}") from error
    except ValueError as error:
        raise Unparsable(f"{source.name}: {error}") from error
    except (RecursionError, MemoryError) as error:
        raise Unparsable(f"{source.name}: too deeply nested for Python to parse") from error


def read(sources: list[Source], verbs: Verbs) -> Scripts:
    trees = {source.name: parse(source) for source in sources}
    other_files = {source.name: source.other_names for source in sources}
    try:
        return survey(Program(trees, other_files, verbs))
    except RecursionError as error:
        raise Unparsable("the scripts' calls or expressions are too deeply nested") from error
