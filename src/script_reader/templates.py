"""Tells which announcements and subscriptions may be of the same event.

A template is a tuple of texts, with any run of characters between each and the next.
"""
from collections import defaultdict

from stet import Name


def of_pattern(pattern):
    return tuple(pattern.split("*"))


def of_name(name):
    """Returns a template that an announcement's Name fits, whatever the contents."""
    match name:
        case Name.fixed(text):
            return (text,)
        case Name.joined(left, right):
            start, end = of_name(left), of_name(right)
            return (*start[:-1], start[-1] + end[0], *end[1:])
    return ("", "")


def may_agree(first, second):
    """Whether some name fits both templates."""
    if len(second) == 1:
        first, second = second, first
    if len(first) == 1:
        return fits(second, first[0])
    starts_agree = first[0].startswith(second[0]) or second[0].startswith(first[0])
    return starts_agree and (first[-1].endswith(second[-1]) or second[-1].endswith(first[-1]))


def fits(template, name):
    if len(template) == 1:
        return template[0] == name
    start, *middle, end = template
    if not name.startswith(start):
        return False
    rest = name[len(start):]
    for text in middle:
        if text not in rest:
            return False
        rest = rest[rest.index(text) + len(text):]
    return rest.endswith(end)


class Facts:
    """What has been learned about events, under their templates."""

    def __init__(self):
        self.exact, self.open = defaultdict(set), defaultdict(set)

    def add(self, template, facts):
        (self.exact if len(template) == 1 else self.open)[template].update(facts)

    def about(self, template):
        is_exact = len(template) == 1
        found = set(self.exact.get(template, ()))
        for other, facts in (self.open if is_exact else self.exact | self.open).items():
            if may_agree(template, other):
                found |= facts
        return found

    def size(self):
        return sum(map(len, [*self.exact.values(), *self.open.values()]))
