"""Writes rules files, runs the built program on them, and reads the table that it prints.

Each person's name is one letter, and a group is a frozenset of names.
"""
import os
import re
import subprocess
from itertools import combinations
from typing import NamedTuple

PEOPLE = "ABCDEFGHIJ"
TABLE = re.compile(r"^  Approver .*?^  Needed to pass[ \d]+\n", re.M | re.S)


def groups_of(people):
    """Lists every group in the program's order, since that's how `combinations` goes."""
    return [frozenset(group) for size in range(11) for group in combinations(people, size)]


GROUPS = groups_of(PEOPLE)


def listed(group):
    return ", ".join(sorted(group))


def rules_file(lines, roles=None, approvers=PEOPLE):
    """Each of the lines is what follows an "approve:"."""
    text = f"approvers: {listed(approvers)}\n" if approvers else ""
    text += "".join(f"{title} = {listed(members)}\n" for title, members in (roles or {}).items())
    return text + "".join(f"approve: {line}\n" for line in lines)


def run(rules, *options):
    command = [os.environ["PROGRAM"], *map(str, options)]
    return subprocess.run(command, input=rules, text=True, capture_output=True, timeout=60)


class Test(NamedTuple):
    """One column of a table."""

    points: dict
    needed: int

    def score(self, group):
        return sum(self.points[name] for name in group)

    def passing(self, groups=GROUPS):
        return {group for group in groups if self.score(group) >= self.needed}


def printed_tests(output):
    _, *rows, last = TABLE.search(output)[0].splitlines()
    names, *columns = zip(*map(str.split, rows))
    totals = re.findall(r"\d+", last)
    return [
        Test(dict(zip(names, map(number_in, column))), int(total))
        for column, total in zip(columns, totals)
    ]


def number_in(cell):
    assert cell.isdigit(), f"{cell} is negative, or isn't a number"
    return int(cell)


def passing_as_advised(tests, output):
    """The groups that pass any of these tests, or all, as the output advises."""
    join = set.union if re.search("EITHER|ANY ONE", output) else set.intersection
    return join(*(test.passing() for test in tests))
