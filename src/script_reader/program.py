"""An index of the scripts' modules, classes and functions, and of the names that each binds."""
import ast
from collections import Counter, defaultdict
from dataclasses import replace
from functools import cached_property

from stet import Place

from . import timers
from .flows import Flows, attribute_set_by
from .handoffs import Handoffs
from .modules import Finder
from .relevance import Relevance
from .symbols import UNKNOWN, Instance, Items
from .syntax import (
    DEFINITIONS, FUNCTIONS, LOOPS, Import, bindings_in, body_of, last_name, mere_mentions_in,
    own_nodes,
)
from .templates import Facts, of_pattern
from .verbs import find_bus

# The keywords that mean "these are the contents", as in `emit("scene", data={...})`.
CONTENTS_KEYWORDS = ("data", "payload")


class Scope:
    """A module, a class or a function."""

    def __init__(self, node, parent, file):
        self.node, self.parent, self.file = node, parent, file
        self.name = getattr(node, "name", "<lambda>")
        self.is_function = isinstance(node, FUNCTIONS)
        self.is_class = isinstance(node, ast.ClassDef)
        self.any_instance = Instance(self) if self.is_class else None
        signature = ast.iter_child_nodes(node.args) if self.is_function else []
        self.parameter_names = [part.arg for part in signature if isinstance(part, ast.arg)]
        self.bindings = defaultdict(list, {name: [None] for name in self.parameter_names})
        self.imported_names = set()
        for name, value in bindings_in(body_of(node)):
            self.bindings[name].append(value)
            if isinstance(value, Import):
                self.imported_names.add(name)

        nodes = list(own_nodes(body_of(node)))
        loops = [each for each in nodes if isinstance(each, LOOPS)]
        self.rebound = {name for name, values in self.bindings.items() if len(values) > 1}
        self.rebound.update(name for name, _ in bindings_in(loops))

        # The names that it, or a function inside it, declares as `global` or `nonlocal`.
        declared = [each for each in ast.walk(node) if isinstance(each, (ast.Global, ast.Nonlocal))]
        self.shared_names = {name for each in declared for name in each.names}

        # The names that the functions inside a function use.
        inner = [each for each in nodes if isinstance(each, DEFINITIONS)]
        used = [last_name(each) for top in inner if self.is_function for each in ast.walk(top)]
        self.captured_names = set(used)

        # Whether a call gives just what the body returns.
        kinds = set(map(type, nodes))
        self.is_generator = ast.Yield in kinds or ast.YieldFrom in kinds
        self.is_plain = not self.is_generator and not getattr(node, "decorator_list", [])

    def holder_of(self, name):
        """Returns the scope whose variable the name is, when it's used in this one."""
        scope = self
        while name not in scope.bindings and scope.parent:
            scope = scope.parent
            while scope.is_class:  # A method can't see its class's names.
                scope = scope.parent
        return scope

    def is_in_a_function(self):
        return self.is_function or self.is_class and self.parent.is_in_a_function()

    def is_variable(self, name):
        """Whether a name that's used in this scope is set as the functions run."""
        holder = self.holder_of(name)
        return holder.is_function or name in holder.shared_names

    def calls_a_value(self):
        """Whether a function calls something that it has been given, or has looked up."""
        for node in ast.walk(self.node) if self.is_function else []:
            match node:
                case ast.Call(ast.Attribute()):
                    pass
                case ast.Call(ast.Name("cls") as callee) if self.class_of_self(callee):
                    pass
                case ast.Call(ast.Name(name)):
                    if name in self.bindings or name in self.holder_of(name).shared_names:
                        return True
                case ast.Call():
                    return True
        return False

    def is_a_value(self, function):
        """Whether a timer's function may be something that has been given, or looked up."""
        if isinstance(function, ast.Name):
            values = self.holder_of(function.id).bindings.get(function.id, [])
            is_fixed = all(isinstance(each, (Import, *DEFINITIONS)) for each in values)
            return not is_fixed or self.is_variable(function.id)
        return not isinstance(function, (ast.Attribute, ast.Lambda))

    def statements(self):
        return [ast.Return(self.node.body)] if isinstance(self.node, ast.Lambda) else self.node.body

    def parameters(self):
        """Returns a function's positional parameters' names, and its defaults by name."""
        args = self.node.args
        positional = [parameter.arg for parameter in args.posonlyargs + args.args]
        defaults = dict(zip(reversed(positional), reversed(args.defaults)))
        for parameter, default in zip(args.kwonlyargs, args.kw_defaults):
            if default:
                defaults[parameter.arg] = default
        return positional, defaults

    def bases(self):
        """Returns a class's bases, with `Base` for `Base[str]`."""
        return [each.value if isinstance(each, ast.Subscript) else each for each in self.node.bases]

    def annotated_names(self):
        fields = [each for each in self.node.body if isinstance(each, ast.AnnAssign)]
        return {last_name(field.target) for field in fields}

    def has_decorator(self, name):
        return name in map(last_name, getattr(self.node, "decorator_list", []))

    def is_method(self):
        return self.is_function and self.parent.is_class and self.name != "<lambda>"

    def is_getter(self):
        return self.has_decorator("property") or self.has_decorator("cached_property")

    def is_setter(self):
        return self.has_decorator("setter")

    def is_special(self):
        return self.name.startswith("__") and self.name.endswith("__")

    def is_thread_body(self):
        bases = self.parent.node.bases if self.is_method() and self.name == "run" else []
        return any((last_name(base) or "").endswith("Thread") for base in bases)

    def is_plain_enum(self):
        return self.is_class and list(map(last_name, self.node.bases)) == ["Enum"]

    def is_static(self):
        return self.has_decorator("staticmethod")

    def takes_a_class(self):
        return self.has_decorator("classmethod") or self.name == "__init_subclass__"

    def takes_self(self):
        return self.is_method() and not self.is_static()

    def class_of_self(self, node):
        """If an expression is a method's own object, or its class, returns the method's class."""
        match node:
            case ast.Call(ast.Name("super"), []) if self.takes_self():
                return self.parent
            case ast.Call(ast.Name("super" | "type"), [*_, it]) | ast.Attribute(it, "__class__"):
                return self.class_of_self(it)
            case ast.Name(name):
                method = self.holder_of(name)
                is_first = method.takes_self() and method.parameter_names[:1] == [name]
                return method.parent if is_first and name not in method.rebound else None
        return None

    def full_name(self):
        return f"{self.parent.name}.{self.name}" if self.parent.is_class else self.name

    def place(self, node):
        return Place(self.file, node.lineno)


class Program:
    def __init__(self, trees, other_files, verbs):
        self.verbs = verbs
        self.scopes = {}
        self.scopes_in = defaultdict(list)  # By file.
        self.methods = defaultdict(list)  # Scopes, by name.
        self.defined_names = set()
        self.used_names = set()
        self.decorators = set()  # Their expressions.
        self.wrappers = defaultdict(set)  # By scope, as each definition is read.
        self.edited_keys = Facts()  # The keys that an event's handlers change in place.
        self.bundles = Facts()
        self.bundled_events = set()  # The templates whose bundles matter to some handler.
        self.effects, self.literals = {}, {}  # Caches, by node.
        self.constants = {}  # A cache, by scope, name and binding.
        self.timelines, self.imported, self.loose_modules = {}, {}, None  # Caches, for imports.
        self.lineages, self.families, self.heirs = {}, {}, {}  # Caches, by class.
        self.unsure_bases = set()  # The classes that another only may inherit from.
        self.init_counts, self.resets, self.runs = {}, None, {}  # Caches, for inits and census.

        self.uses = defaultdict(list)  # By name, each scope and node that reads it.
        self.aliases = defaultdict(list)  # By name, those that it's imported as.
        self.calls = {}  # By their callees' nodes.
        self.awaited = set()  # The expressions.
        self.coroutines = set()  # The names of the `async` functions.
        self.class_calls = []  # The scope and the callee of each call such as `type(self)()`.
        self.base_names = {"object"}

        # These go by name alone, so they err toward treating a value as one that changes.
        self.attribute_stores = Counter()
        self.called_attributes = set()

        # The keywords by which an announcement may pass a record as one field of its contents.
        self.nesting_keywords = set()
        self.most_positions = 0  # The most values that an announcement passes by position.

        self.modules = [self.index(tree, None, file) for file, tree in trees.items()]
        self.definers = defaultdict(list)  # By name, the modules that bind it.
        for module in self.modules:
            for name in module.bindings:
                self.definers[name].append(module)
        self.finder = Finder(self, other_files)
        self.flows = Flows(self.scopes.values(), verbs)
        self.bus_scopes = find_bus(self.scopes.values(), verbs)
        self.class_names = {each.name for each in self.scopes.values() if each.is_class}
        self.plain_enums = tuple(each.name for each in self.scopes.values() if each.is_plain_enum())

        self.timers = timers.find(self)
        timed = [(scope, slot.argument_of(call)) for call, (scope, slot) in self.timers.items()]
        self.called_attributes |= {x.attr for _, x in timed if isinstance(x, ast.Attribute)}

        # The attributes that hold some function, as in `self.on_press = action`.
        fields = [scope.annotated_names() for scope in self.scopes.values() if scope.is_class]
        fields.append({scope.name for scope in self.scopes.values() if scope.is_getter()})
        self.stored_names = set(self.attribute_stores).union(*fields)
        self.callback_names = self.called_attributes & self.stored_names
        dispatchers = [scope for scope in self.scopes.values() if scope.calls_a_value()]
        for scope, function in timed:
            while scope.is_function and scope.is_a_value(function):
                dispatchers.append(scope)
                scope = scope.parent
        starts = [*verbs.announce, *verbs.subscribe, *self.callback_names, *dispatchers]
        self.relevance = Relevance(self.scopes.values(), starts)

    def index(self, root, parent, file):
        scope = self.scopes[root] = Scope(root, parent, file)
        self.scopes_in[file].append(scope)
        self.defined_names.add(scope.name)
        self.decorators.update(getattr(root, "decorator_list", []))
        if scope.is_method():
            self.methods[scope.name].append(scope)
            if scope.is_thread_body():
                self.methods["start"].append(scope)
        for node in own_nodes(body_of(root)):
            self.used_names.add(last_name(node))
            self.index_use(scope, node)
            if isinstance(node, ast.Call) and isinstance(node.func, ast.Attribute):
                self.called_attributes.add(node.func.attr)
            match node:
                case _ if name := attribute_set_by(node):
                    self.attribute_stores[name] += 1
                case ast.Call(callee) if last_name(callee) in self.verbs.announce:
                    self.index_announcement(node)
                case _ if isinstance(node, DEFINITIONS):
                    self.index(node, scope, file)
        return scope

    def index_use(self, scope, node):
        if isinstance(node, ast.Call):
            self.calls[node.func] = node
        match node:
            case ast.Name(name, ast.Load()) | ast.Attribute(_, name, ast.Load()):
                self.uses[name].append((scope, node))
            case ast.Call(ast.Name("getattr"), [_, ast.Constant(str(name)), *_]):
                self.uses[name].append((scope, node))
            case ast.Call(ast.Call(ast.Name("type"), [_]) | ast.Attribute(_, "__class__")):
                self.class_calls.append((scope, node.func))
            case ast.Await(value):
                self.awaited.add(value)
            case ast.AsyncFunctionDef(name):
                self.coroutines.add(name)
            case ast.alias(name, str(alias)):
                self.aliases[name].append(alias)
            case ast.ClassDef(bases=bases):
                self.base_names.update(filter(None, map(last_name, bases)))

    @cached_property
    def mere_mentions(self):
        nodes = [node for module in self.modules for node in ast.walk(module.node)]
        return {each for node in nodes for each in mere_mentions_in(node)}

    def index_announcement(self, call):
        self.most_positions = max(self.most_positions, len(call.args) - 1)
        is_alone = len(call.args) + len(call.keywords) == 2
        for keyword in call.keywords:
            is_whole = is_alone and keyword.arg in CONTENTS_KEYWORDS
            if not is_whole and not isinstance(keyword.value, ast.Constant):
                self.nesting_keywords.add(keyword.arg)

    def unless_mutated(self, name, symbol, depth=0):
        if not isinstance(symbol, Items):
            return symbol
        if self.flows.may_change_items(name, depth):
            return UNKNOWN
        symbols = tuple(self.unless_mutated(name, each, depth + 1) for each in symbol.symbols)
        return replace(symbol, symbols=symbols)

    def may_change_table(self, node):
        return self.flows.may_change_items(node, 0) or self.handoffs.may_change(node)

    @cached_property
    def handoffs(self):
        return Handoffs(self)

    @cached_property
    def subscribers(self):
        return Relevance(self.scopes.values(), self.verbs.subscribe)

    def is_verb(self, name):
        return name in self.verbs.announce or name in self.verbs.subscribe

    def is_bus(self, scope):
        return scope in self.bus_scopes

    def is_inside_bus(self, scope):
        return scope is not None and (self.is_bus(scope) or self.is_inside_bus(scope.parent))

    def bundles_of(self, event):
        self.bundled_events.add(of_pattern(event))
        return self.bundles.about(of_pattern(event))

    def learned(self):
        """Returns how many facts about edits, decorators and bundles reading has turned up."""
        bundles = map(self.bundles.about, self.bundled_events)
        return self.edited_keys.size() + sum(map(len, [*self.wrappers.values(), *bundles]))
