"""Questions about a syntax tree that need no other knowledge of the scripts."""
import ast
from dataclasses import dataclass

FUNCTIONS = (ast.FunctionDef, ast.AsyncFunctionDef, ast.Lambda)
DEFINITIONS = (*FUNCTIONS, ast.ClassDef)
LOOPS = (ast.For, ast.AsyncFor, ast.While, ast.comprehension)
MUTATORS = {
    "add", "append", "clear", "discard", "extend", "insert", "pop", "popitem", "remove",
    "setdefault", "update",
}


@dataclass(frozen=True)
class Import:
    names: tuple  # The parts of the module's dotted name.
    level: int = 0  # How many dots come before them.
    member: str | None = None


def last_name(node):
    """Returns `c` for `a.b.c` or `c`, and None for any other kind of expression."""
    return getattr(node, "attr", None) or getattr(node, "id", None)


def dotted_name(node):
    """Returns ("a", "b", "c") for `a.b.c`, and None for any other kind of expression."""
    names = ()
    while isinstance(node, ast.Attribute):
        node, names = node.value, (node.attr, *names)
    return (node.id, *names) if isinstance(node, ast.Name) else None


def source_of(node):
    try:
        return ast.unparse(node)
    except ValueError:  # Python refuses a huge number, and some f-strings.
        return f"what's at line {node.lineno}"


def start_of(node):
    return node.lineno, node.col_offset


def end_of(node):
    return node.end_lineno, node.end_col_offset


def own_nodes(roots):
    """Yields these nodes and those inside them, but nothing inside a definition."""
    pending = list(reversed(roots))
    while pending:
        node = pending.pop()
        yield node
        pending.extend(reversed(own_children(node)))


def own_children(node):
    children = list(ast.iter_child_nodes(node))
    if isinstance(node, DEFINITIONS):
        body = set(body_of(node))
        return [child for child in children if child not in body]
    return children


def mere_mentions_in(node):
    """Returns the parts of a node that may name a class, but can't lead to a call of it."""
    match node:
        case ast.Attribute(owner) | ast.MatchClass(owner):
            return [owner]
        case ast.Compare(first, _, rest):
            return [first, *rest]
        case ast.ClassDef(bases=types) | ast.Call(
            ast.Name("isinstance" | "issubclass" | "super"), types
        ):
            return own_nodes(types)
        case ast.arg() | ast.AnnAssign() if node.annotation:
            return own_nodes([node.annotation])
        case ast.FunctionDef() | ast.AsyncFunctionDef() if node.returns:
            return own_nodes([node.returns])
    return []


def body_of(node):
    return [node.body] if isinstance(node, ast.Lambda) else node.body


def bindings_in(roots):
    """Yields each name that's bound, with its expression, definition or Import if it has one."""
    values = {}
    for node in own_nodes(roots):
        match node:
            case ast.Assign(targets, value):
                values.update((target, value) for target in targets)
            case ast.AnnAssign(target, _, value):
                values[target] = value
            case ast.Name(name, ast.Store() | ast.Del()):
                yield name, values.get(node)
            case ast.FunctionDef(name) | ast.AsyncFunctionDef(name) | ast.ClassDef(name):
                yield name, node
            case ast.Import(aliases):
                for alias in aliases:
                    names = tuple(alias.name.split("."))
                    yield alias.asname or names[0], Import(names if alias.asname else names[:1])
            case ast.ImportFrom(module, aliases, level):
                names = tuple(module.split(".")) if module else ()
                for alias in aliases:
                    yield alias.asname or alias.name, Import(names, level, alias.name)
            case (
                ast.ExceptHandler(name=str(name))
                | ast.MatchAs(name=str(name))
                | ast.MatchStar(name=str(name))
                | ast.MatchMapping(rest=str(name))
            ):
                yield name, None
