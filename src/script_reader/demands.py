"""What the scripts take from each dotted name, which tells a script from a library of its name."""
import ast
from collections import defaultdict
from dataclasses import dataclass, field
from functools import cached_property

from .layout import path_of
from .syntax import Import, dotted_name, last_name

CALL = "()"  # What's asked of something that's called, which no script can give.


@dataclass
class Demand:
    members: dict = field(default_factory=dict)  # The Demand on each name inside it.
    has_star: bool = False
    hoped_for: set = field(default_factory=set)  # The names that a star import may be there for.


class Demands:
    def __init__(self, index, layout):
        self.index, self.layout = index, layout
        self.near, self.far = Demand(), Demand()
        self.defined = set()  # The names that a star import may give from one of the scripts.
        for module in index.modules:
            self.defined |= module.bindings.keys() - module.imported_names
            self.note(module)

    def side_of(self, file, top):
        """The scripts that have a name near them don't speak for those that don't."""
        return self.near if self.layout.is_near(file, top) else self.far

    def of(self, file, names):
        demand = self.side_of(file, names[0])
        for name in names:
            demand = demand.members.get(name) or Demand()
        return demand

    def add(self, file, names):
        demand = self.side_of(file, names[0])
        for name in names:
            demand = demand.members.setdefault(name, Demand())
        return demand

    def note(self, module):
        file, nodes, spellings = module.file, self.layout.nodes[module.file], defaultdict(set)
        for scope in self.index.scopes_in[file]:
            for name in scope.imported_names:
                for each in scope.bindings[name]:
                    if isinstance(each, Import) and not each.level:
                        spellings[name].add(each.names + ((each.member,) if each.member else ()))

        chains = {each.names for each in self.layout.imports[file] if not each.level}
        for node in nodes:
            first, *rest = dotted_name(node) or [None]
            for start in spellings.get(first, []):
                chains.add((*start, *rest, *[CALL] * (node in self.index.calls)))
        for chain in chains - spellings["*"]:
            self.add(file, chain)
        for chain in spellings["*"]:
            used = {each.id for each in nodes if isinstance(each, ast.Name)}
            demand = self.add(file, chain[:-1])
            demand.has_star = True
            demand.hoped_for |= used - module.bindings.keys()

    def gives(self, path, names, member):
        """It's no sign if the script takes the member from the very name that it's taken for."""
        bindings = self.layout.scripts[path].bindings if path in self.layout.scripts else {}
        values = bindings.get(member) or bindings.get("*", []) * (member in self.defined)
        return any(not isinstance(x, Import) or (x.names, x.level) != (names, 0) for x in values)

    def has_some(self, path, names, demand):
        return any(
            self.gives(path, names, each) or path + (each,) in self.layout.paths
            for each in demand.members
        )

    def has_all(self, path, names, demand):
        return all(
            each.startswith("__")
            or self.index.attribute_stores[each]
            or self.gives(path, names, each)
            or path + (each,) in self.layout.paths
            and self.has_all(path + (each,), (*names, each), inner)
            for each, inner in demand.members.items()
        )

    @cached_property
    def bus_users(self):
        """The scripts that name one of the bus's calls, or may import one that does."""
        found, importers = set(), defaultdict(list)
        for module in self.index.modules:
            imported = {name for each in self.layout.imports[module.file] for name in each.names}
            for name in imported:
                importers[name].append(module)
            used = map(last_name, self.layout.nodes[module.file])
            if any(map(self.index.is_verb, imported.union(used))):
                found.add(module)
        pending = list(found)
        for module in pending:
            more = {each for name in path_of(module.file)[-1:] for each in importers[name]} - found
            found |= more
            pending += more
        return found
