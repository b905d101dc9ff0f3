"""Finds the script that an import names.

Only a script's roots are sure to be on its search path. A script anywhere else is taken if it has
what's asked of it, and not for its name alone, since a library may have the same name.
"""
import sys
from collections import defaultdict
from os.path import commonprefix

from .demands import Demands
from .layout import Layout, above, folder_of, folders_around, is_package, path_of
from .symbols import Named, one_of
from .syntax import Import


class Finder:
    def __init__(self, index, other_files):
        self.index = index
        self.layout = Layout(index.modules, other_files)
        self.demands = Demands(index, self.layout)
        self.found = {}  # A cache.

    def find(self, file, source):
        """Returns the module that a script imports. One that isn't a script is only Named."""
        source = Import(source.names, source.level)
        if (file, source) not in self.found:
            paths = self.by_dots(file, source) if source.level else self.search(file, source.names)
            outside = Named("".join(source.names[-1:]), is_outside=True, origin=(file, source))
            modules = [self.layout.scripts.get(path, outside) for path in paths]
            self.found[file, source] = one_of(modules or [outside])
        return self.found[file, source]

    def inside(self, owner, name):
        """Returns the module of this name in a package, or in a folder that isn't one."""
        if isinstance(owner, Named) and owner.origin:
            file, source = owner.origin
            return self.find(file, Import((*source.names, name), source.level))
        if not isinstance(owner, Named) and is_package(owner.file):
            return self.find(owner.file, Import((name,), 1))
        return Named(name, is_outside=True)

    def loaded_in(self, package, name):
        """Returns a package's script of this name, if some import makes it one of its names."""
        path = path_of(package.file) + (name,)
        is_loaded = is_package(package.file) and path in self.layout.members
        return self.layout.scripts.get(path) if is_loaded else None

    def by_dots(self, file, source):
        path = above(folder_of(file), source.level - 1) + source.names
        if path in self.layout.paths or not path:
            return [path]

        # The command line may give some scripts by their whole paths, and others not.
        return [
            other
            for other in self.layout.by_name[path[-1]]
            if (other[0] == "/") != (path[0] == "/")
            and all(a == b or ".." in (a, b) for a, b in zip(other[::-1], path[::-1]))
        ]

    def search(self, file, names):
        """Returns the paths that fit best. A folder with no name may stand for the first few."""
        ranked = defaultdict(list)
        for path in self.layout.by_name[names[-1]] + self.layout.by_name[None]:
            size = sum(part != ".." for part in path[-len(names):])
            root, skipped = path[:len(path) - size], len(names) - size
            if root + names[skipped:] == path and self.could_be(file, names, root, skipped):
                has_some = self.demands.has_some(path, names, self.demands.of(file, names))
                ranked[not has_some, skipped, *self.distance(file, root)].append(path)
        return ranked[min(ranked)] if ranked else []

    def could_be(self, file, names, root, skipped):
        """Whether the names, after the first few, are to be looked for in this folder."""
        layout, demands = self.layout, self.demands
        path, demand = root + names[skipped:], demands.of(file, names)
        if not skipped and root in layout.roots[file] and layout.is_near(file, names[0]):
            return not self.only_shares_a_name(path, names, demand)
        if len(names) - skipped > 1:
            return demands.has_some(path, names, demand) or not demand.members
        if path not in layout.scripts:
            return not skipped and demands.has_some(path, names, demand)

        gives_one = any(demands.gives(path, names, x) for x in [*demand.members, *demand.hoped_for])
        is_wanted = gives_one or demand.has_star and not skipped
        if layout.scripts[path] in demands.bus_users:
            is_handed_on = not demand.members and Import(names) in layout.imports[file]
            return is_wanted or is_handed_on and not self.index.is_verb(names[-1])
        if not is_wanted or names[0] in sys.stdlib_module_names:
            return False
        if not skipped:
            return root in folders_around(folder_of(file)) or demands.has_all(path, names, demand)
        outer = [demands.of(file, names[:size]) for size in range(1, skipped + 1)]
        is_only_way = all(len(each.members) == 1 for each in outer[:-1])
        return is_only_way and demands.has_all(root, names[:skipped], outer[-1])

    def only_shares_a_name(self, path, names, demand):
        """Whether a script has none of what's asked, and the scripts beside it do."""
        script = self.layout.scripts.get(path)
        if not script or "*" in script.bindings or self.demands.has_some(path, names, demand):
            return False
        return any(path[:-1] + (each,) in self.layout.paths for each in demand.members)

    def distance(self, file, root):
        around = folders_around(folder_of(file))
        if root in self.layout.roots[file]:
            return 0, 0
        if root in self.layout.added:
            return 1, -len(commonprefix([root, around[0]]))
        return (2, around.index(root)) if root in around else (3, 0)
