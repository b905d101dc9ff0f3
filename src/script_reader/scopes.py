"""A module, a class or a function of the scripts, and the names that it binds."""
import ast
from collections import defaultdict

from stet import Place

from .symbols import Instance
from .syntax import (
    DEFINITIONS, FUNCTIONS, LOOPS, Import, bindings_in, body_of, last_name, own_nodes,
)


class Scope:
    def __init__(self, node, parent, file):
        self.node, self.parent, self.file = node, parent, file
        self.name = getattr(node, "name", "<lambda>")
        self.is_function = isinstance(node, FUNCTIONS)
        self.is_class = isinstance(node, ast.ClassDef)
        self.any_instance = Instance(self) if self.is_class else None
        signature = ast.iter_child_nodes(node.args) if self.is_function else []
        self.parameter_names = [part.arg for part in signature if isinstance(part, ast.arg)]
        self.bindings = defaultdict(list, {name: [None] for name in self.parameter_names})
        self.imported_names = set()
        for name, value in bindings_in(body_of(node)):
            self.bindings[name].append(value)
            if isinstance(value, Import):
                self.imported_names.add(name)

        nodes = list(own_nodes(body_of(node)))
        loops = [each for each in nodes if isinstance(each, LOOPS)]
        self.rebound = {name for name, values in self.bindings.items() if len(values) > 1}
        self.rebound.update(name for name, _ in bindings_in(loops))

        # The names that it, or a function inside it, declares as `global` or `nonlocal`.
        declared = [each for each in ast.walk(node) if isinstance(each, (ast.Global, ast.Nonlocal))]
        self.shared_names = {name for each in declared for name in each.names}

        # The names that the functions inside a function use.
        inner = [each for each in nodes if isinstance(each, DEFINITIONS)]
        used = [last_name(each) for top in inner if self.is_function for each in ast.walk(top)]
        self.captured_names = set(used)

        # Whether a call gives just what the body returns.
        kinds = set(map(type, nodes))
        self.is_generator = ast.Yield in kinds or ast.YieldFrom in kinds
        self.is_plain = not self.is_generator and not getattr(node, "decorator_list", [])

    def holder_of(self, name):
        """Returns the scope whose variable the name is, when it's used in this one."""
        scope = self
        while name not in scope.bindings and scope.parent:
            scope = scope.parent
            while scope.is_class:  # A method can't see its class's names.
                scope = scope.parent
        return scope

    def is_in_a_function(self):
        return self.is_function or self.is_class and self.parent.is_in_a_function()

    def is_variable(self, name):
        """Whether a name that's used in this scope is set as the functions run."""
        holder = self.holder_of(name)
        return holder.is_function or name in holder.shared_names

    def statements(self):
        return [ast.Return(self.node.body)] if isinstance(self.node, ast.Lambda) else self.node.body

    def parameters(self):
        """Returns a function's positional parameters' names, and its defaults by name."""
        args = self.node.args
        positional = [parameter.arg for parameter in args.posonlyargs + args.args]
        defaults = dict(zip(reversed(positional), reversed(args.defaults)))
        for parameter, default in zip(args.kwonlyargs, args.kw_defaults):
            if default:
                defaults[parameter.arg] = default
        return positional, defaults

    def bases(self):
        """Returns a class's bases, with `Base` for `Base[str]`."""
        return [each.value if isinstance(each, ast.Subscript) else each for each in self.node.bases]

    def annotated_names(self):
        fields = [each for each in self.node.body if isinstance(each, ast.AnnAssign)]
        return {last_name(field.target) for field in fields}

    def has_decorator(self, name):
        return name in map(last_name, getattr(self.node, "decorator_list", []))

    def is_method(self):
        return self.is_function and self.parent.is_class and self.name != "<lambda>"

    def is_getter(self):
        return self.has_decorator("property") or self.has_decorator("cached_property")

    def is_setter(self):
        return self.has_decorator("setter")

    def is_special(self):
        return self.name.startswith("__") and self.name.endswith("__")

    def is_thread_body(self):
        bases = self.parent.node.bases if self.is_method() and self.name == "run" else []
        return any((last_name(base) or "").endswith("Thread") for base in bases)

    def is_plain_enum(self):
        return self.is_class and list(map(last_name, self.node.bases)) == ["Enum"]

    def is_static(self):
        return self.has_decorator("staticmethod")

    def takes_a_class(self):
        return self.has_decorator("classmethod") or self.name == "__init_subclass__"

    def takes_self(self):
        return self.is_method() and not self.is_static()

    def class_of_self(self, node):
        """If an expression is a method's own object, or its class, returns the method's class."""
        match node:
            case ast.Call(ast.Name("super"), []) if self.takes_self():
                return self.parent
            case ast.Call(ast.Name("super" | "type"), [*_, it]) | ast.Attribute(it, "__class__"):
                return self.class_of_self(it)
            case ast.Name(name):
                method = self.holder_of(name)
                is_first = method.takes_self() and method.parameter_names[:1] == [name]
                return method.parent if is_first and name not in method.rebound else None
        return None

    def full_name(self):
        return f"{self.parent.name}.{self.name}" if self.parent.is_class else self.name

    def place(self, node):
        return Place(self.file, node.lineno)
