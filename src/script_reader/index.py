"""What can be told of the scripts from their syntax alone. Once it's made, nothing changes it."""
import ast
from collections import Counter, defaultdict
from dataclasses import replace
from functools import cached_property

from .flows import Flows, attribute_set_by
from .handoffs import Handoffs
from .scopes import Scope
from .symbols import UNKNOWN, Items
from .syntax import DEFINITIONS, body_of, last_name, mere_mentions_in, own_nodes
from .verbs import find_bus

# The keywords that mean "these are the contents", as in `emit("scene", data={...})`.
CONTENTS_KEYWORDS = ("data", "payload")


class Index:
    def __init__(self, trees, verbs):
        self.verbs = verbs
        self.scopes = {}
        self.scopes_in = defaultdict(list)  # By file.
        self.methods = defaultdict(list)  # Scopes, by name.
        self.defined_names = set()
        self.used_names = set()
        self.decorators = set()  # Their expressions.

        self.uses = defaultdict(list)  # By name, each scope and node that reads it.
        self.aliases = defaultdict(list)  # By name, those that it's imported as.
        self.calls = {}  # By their callees' nodes.
        self.awaited = set()  # The expressions.
        self.coroutines = set()  # The names of the `async` functions.
        self.class_calls = []  # The scope and the callee of each call such as `type(self)()`.
        self.base_names = {"object"}

        # These go by name alone, so they err toward treating a value as one that changes.
        self.attribute_stores = Counter()
        self.called_attributes = set()

        # The keywords by which an announcement may pass a record as one field of its contents.
        self.nesting_keywords = set()
        self.most_positions = 0  # The most values that an announcement passes by position.

        self.modules = [self.add_scope(tree, None, file) for file, tree in trees.items()]
        self.definers = defaultdict(list)  # By name, the modules that bind it.
        for module in self.modules:
            for name in module.bindings:
                self.definers[name].append(module)
        self.flows = Flows(self.scopes.values(), verbs)
        self.bus_scopes = find_bus(self.scopes.values(), verbs)
        self.class_names = {each.name for each in self.scopes.values() if each.is_class}
        self.plain_enums = tuple(each.name for each in self.scopes.values() if each.is_plain_enum())

        # The attributes that hold a value that's stored or worked out, and not a method.
        fields = [scope.annotated_names() for scope in self.scopes.values() if scope.is_class]
        fields.append({scope.name for scope in self.scopes.values() if scope.is_getter()})
        self.stored_names = set(self.attribute_stores).union(*fields)

    def add_scope(self, root, parent, file):
        scope = self.scopes[root] = Scope(root, parent, file)
        self.scopes_in[file].append(scope)
        self.defined_names.add(scope.name)
        self.decorators.update(getattr(root, "decorator_list", []))
        if scope.is_method():
            self.methods[scope.name].append(scope)
            if scope.is_thread_body():
                self.methods["start"].append(scope)
        for node in own_nodes(body_of(root)):
            self.used_names.add(last_name(node))
            self.add_use(scope, node)
            if isinstance(node, ast.Call) and isinstance(node.func, ast.Attribute):
                self.called_attributes.add(node.func.attr)
            match node:
                case _ if name := attribute_set_by(node):
                    self.attribute_stores[name] += 1
                case ast.Call(callee) if last_name(callee) in self.verbs.announce:
                    self.add_announcement(node)
                case _ if isinstance(node, DEFINITIONS):
                    self.add_scope(node, scope, file)
        return scope

    def add_use(self, scope, node):
        if isinstance(node, ast.Call):
            self.calls[node.func] = node
        match node:
            case ast.Name(name, ast.Load()) | ast.Attribute(_, name, ast.Load()):
                self.uses[name].append((scope, node))
            case ast.Call(ast.Name("getattr"), [_, ast.Constant(str(name)), *_]):
                self.uses[name].append((scope, node))
            case ast.Call(ast.Call(ast.Name("type"), [_]) | ast.Attribute(_, "__class__")):
                self.class_calls.append((scope, node.func))
            case ast.Await(value):
                self.awaited.add(value)
            case ast.AsyncFunctionDef(name):
                self.coroutines.add(name)
            case ast.alias(name, str(alias)):
                self.aliases[name].append(alias)
            case ast.ClassDef(bases=bases):
                self.base_names.update(filter(None, map(last_name, bases)))

    def add_announcement(self, call):
        self.most_positions = max(self.most_positions, len(call.args) - 1)
        is_alone = len(call.args) + len(call.keywords) == 2
        for keyword in call.keywords:
            is_whole = is_alone and keyword.arg in CONTENTS_KEYWORDS
            if not is_whole and not isinstance(keyword.value, ast.Constant):
                self.nesting_keywords.add(keyword.arg)

    @cached_property
    def mere_mentions(self):
        nodes = [node for module in self.modules for node in ast.walk(module.node)]
        return {each for node in nodes for each in mere_mentions_in(node)}

    def unless_mutated(self, name, symbol, depth=0):
        if not isinstance(symbol, Items):
            return symbol
        if self.flows.may_change_items(name, depth):
            return UNKNOWN
        symbols = tuple(self.unless_mutated(name, each, depth + 1) for each in symbol.symbols)
        return replace(symbol, symbols=symbols)

    def may_change_table(self, node):
        return self.flows.may_change_items(node, 0) or self.handoffs.may_change(node)

    @cached_property
    def handoffs(self):
        return Handoffs(self)

    def is_verb(self, name):
        return name in self.verbs.announce or name in self.verbs.subscribe

    def is_bus(self, scope):
        return scope in self.bus_scopes

    def is_inside_bus(self, scope):
        return scope is not None and (self.is_bus(scope) or self.is_inside_bus(scope.parent))
