"""Bounds how often things happen in one run of some code, from its syntax alone."""
import ast
from collections import Counter
from functools import reduce
from operator import or_

from .syntax import own_children, own_nodes

MANY = 2  # A count is 0, 1, or this for anything more.


def repeated(counts):
    return Counter(dict.fromkeys(counts, MANY))


def most_times(nodes, tally, short_loops=()):
    """`tally` lists what a node does by itself. The short loops have at most one round."""

    def count(block):
        total = Counter()
        for node in reversed(block):
            match node:
                case ast.If(question, [*_, ast.Return()] as yes, no):
                    total = count([question]) + (count(yes) | (count(no) + total))
                case _:
                    total += count_inside(node)
        return total

    def count_inside(root):
        total, pending = Counter(), [root]
        while pending:
            match node := pending.pop():
                case ast.If(question, yes, no):
                    total += count([question]) + (count(yes) | count(no))
                case ast.Match(subject, cases):
                    heads = [subject, *(case.guard for case in cases if case.guard)]
                    total += count(heads) + reduce(or_, [count(case.body) for case in cases])
                case ast.IfExp(question, yes, no):
                    total += count([question]) + (count([yes]) | count([no]))
                case ast.ListComp() | ast.SetComp() | ast.DictComp() | ast.GeneratorExp():
                    total += repeated(count(own_children(node)))
                case _:
                    total.update(tally(node))
                    total.update(repeated(count(repeating_parts(node, short_loops))))
                    pending += own_children(node)
        return total

    return Counter({thing: min(times, MANY) for thing, times in count(nodes).items()})


def repeating_parts(node, short_loops):
    """Returns the parts of a loop that may run in more than one round."""
    match node:
        case ast.For(head, _, body) | ast.AsyncFor(head, _, body) | ast.While(head, body):
            return [] if node in short_loops else going_round([head, *body])
    return []


def going_round(block):
    """Leaves out each part of a loop's body that's sure to end the loop."""
    if block and isinstance(block[-1], (ast.Break, ast.Return)):
        if not any(isinstance(each, ast.Continue) for each in own_nodes(block)):
            return []
    parts = []
    for node in block:
        if isinstance(node, ast.If):
            parts += [node.test, *going_round(node.body), *going_round(node.orelse)]
        else:
            parts.append(node)
    return parts
