"""Where the scripts are, and which folders Python searches for each one's imports.

A path is a tuple of folders and then a script's name, without `.py` or `__init__`.
"""
import ast
import sys
from collections import defaultdict
from os.path import normpath
from pathlib import PurePath

from .syntax import Import, dotted_name, last_name


def folder_of(file):
    return PurePath(normpath(file)).parent.parts


def path_of(file):
    return folder_of(file) + (() if is_package(file) else (PurePath(file).stem,))


def is_package(file):
    return PurePath(file).stem == "__init__"


def above(folder, levels):
    return PurePath(normpath(PurePath(*folder, *[".."] * levels))).parts


def folders_around(folder):
    """Returns the folder and those that it's in, nearest first."""
    return [above(folder, levels) for levels in range(len(folder) + 2)]


def imports_in(nodes):
    """Yields all that each import names, as `a.b` in `from a import b`."""
    for node in nodes:
        for alias in node.names if isinstance(node, (ast.Import, ast.ImportFrom)) else []:
            dotted = f"{getattr(node, 'module', None) or ''}.{alias.name}"
            yield Import(tuple(filter(None, dotted.split("."))), getattr(node, "level", 0))


class Layout:
    def __init__(self, modules, other_files):
        """`other_files` has the names that each script has besides its own, such as links."""
        self.scripts = {}  # By path. A package hides a script of its name.
        for module in sorted(modules, key=lambda each: is_package(each.file)):
            for file in [module.file, *other_files[module.file]]:
                self.scripts[path_of(file)] = module

        # These have the folders too. Those like `.` and `..` are under None, having no name.
        self.paths = {path[:size] for path in self.scripts for size in range(len(path) + 1)}
        self.by_name = defaultdict(list)
        for path in sorted(self.paths):
            self.by_name[None if set(path) <= {".."} else path[-1]].append(path)

        self.nodes = {each.file: list(ast.walk(each.node)) for each in modules}
        self.imports = {file: set(imports_in(nodes)) for file, nodes in self.nodes.items()}
        self.tops = set()  # The first name of each absolute import.
        self.members = {}  # The paths that are imported as parts of a package, and their roots.
        self.added = set()  # The folders that the scripts put on the search path.
        self.put_first = defaultdict(set)  # Those at its front, by the folder of the script.
        for module in modules:
            self.note_imports(module.file)
            self.note_search_path(module)
        self.roots = {file: self.roots_of(file) for file in self.imports}

    def note_imports(self, file):
        for source in self.imports[file]:
            for names in (source.names[:at + 1] for at in range(len(source.names))):
                if source.level:
                    self.members.setdefault(above(folder_of(file), source.level - 1) + names, set())
                elif len(names) == 1:
                    self.tops.add(names[0])
                else:
                    for path in (x for x in self.by_name[names[-1]] if x[-len(names):] == names):
                        self.members.setdefault(path, set()).add(path[:-len(names)])

    def note_search_path(self, module):
        """A change to `sys.path` adds the folders that it names, or else those around it."""
        home = folder_of(module.file)
        for node in self.nodes[module.file]:
            match node:
                case ast.Call(ast.Attribute(target, "insert" | "append" | "extend" as method)):
                    is_first = method == "insert"
                case ast.Assign([ast.Subscript(target) | target]) | ast.AugAssign(target):
                    is_first = isinstance(node, ast.Assign)
                case _:
                    continue
            if dotted_name(target) == ("sys", "path"):
                folders = self.folders_named_in(module, node) or folders_around(home)
                self.added.update(folders)
                self.put_first[home].update(folders if is_first else [])

    def folders_named_in(self, module, node):
        values = [x for part in ast.walk(node) for x in module.bindings.get(last_name(part), [])]
        parts = [x for top in [node, *values] if isinstance(top, ast.AST) for x in ast.walk(top)]
        texts = [x.value for x in parts if isinstance(x, ast.Constant) and isinstance(x.value, str)]
        return [path for text in texts for path in self.by_name[PurePath(text).name]]

    def roots_of(self, file):
        """A script is run from its own folder, and a part of a package from above the package."""
        folder, path, sources = folder_of(file), path_of(file), self.imports[file]
        is_member = is_package(file) or path in self.members
        depth = max([int(is_member), *(each.level for each in sources)])
        if depth:
            outer = folders_around(above(folder, depth))
            named = [folder[:at] for at, name in enumerate(folder) if name in self.tops]
            roots = self.members.get(path) or set(named).intersection(outer) or outer
        else:  # It may be run in either way, if it imports a folder that it's in.
            tops = {each.names[0] for each in sources}
            roots = [folder, *(folder[:at] for at, name in enumerate(folder) if name in tops)]
        return {*roots, *self.put_first[folder]}

    def is_near(self, file, top):
        """Whether a script's roots have a script of this name, which then hides any library."""
        is_there = any(root + (top,) in self.scripts for root in self.roots[file])
        return is_there and top not in sys.builtin_module_names
