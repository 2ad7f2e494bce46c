#!/usr/bin/env python3
"""Runs the built program on hard rules for ten people, and checks what it prints."""
import random
import re
from collections import Counter

from command import GROUPS, PEOPLE, passing_as_advised, printed_tests, rules_file, run

FIVES = [group for group in GROUPS if len(group) == 5]


def groups_under(heading, output):
    found = []
    for line in output.partition(heading + ":\n")[2].split("\n\n")[0].splitlines():
        names, times = re.fullmatch(r"  (.*?)(?: \(taken (\d+) times\))?", line).groups()
        found += [frozenset(names.split(", "))] * int(times or 1)
    return found


def check(approves):
    """Returns how many tests the program's answer has."""
    approved = {group for group in GROUPS if approves(group)}
    lines = [", ".join(group) for group in approved]
    done = run(rules_file(lines, roles={"staff": PEOPLE}, approvers=None))
    output = done.stdout
    tests = printed_tests(output)
    assert (done.returncode, done.stderr) == (0 if len(tests) == 1 else 1, ""), done
    assert passing_as_advised(tests, output) == approved, output

    bystanders = {name for name in PEOPLE if all(group - {name} in approved for group in approved)}
    assert groups_under("so zero points", output) == ([bystanders] if bystanders else []), output
    zeros = {name for name in PEOPLE if all(test.points[name] == 0 for test in tests)}
    assert zeros == bystanders, output

    if len(tests) > 1:
        before, after = groups_under("is approved", output), groups_under("all fail", output)
        assert len(before) == len(after) > 0, output
        assert approved.issuperset(before) and approved.isdisjoint(after), output
        assert sum(map(Counter, before), Counter()) == sum(map(Counter, after), Counter()), output

    return len(tests)


def score(weights, group):
    return sum(weights[PEOPLE.index(name)] for name in group)


for needed in range(1, 11):
    assert check(lambda group: len(group) >= needed) == 1

# It takes three groups to show that this magic square has no points. J has no say.
square = [1001, 1010, 989, 1030, 1100, 870, 969, 890, 1141, 0]
rows = [set("ABC"), set("DEF"), set("GHI")]
assert check(lambda group: score(square, group) > 3000 or group - {"J"} in rows) > 1

rng = random.Random(1)
for _ in range(20):
    weights = [rng.randrange(200) for _ in PEOPLE]
    assert check(lambda group: 2 * score(weights, group) > sum(weights)) == 1

# "Any five, except these" makes the search for a split work hard.
for exceptions in [2, 3, 5, 7, 9, 12, 20, 126]:
    barred = rng.sample(FIVES, exceptions)
    check(lambda group: len(group) >= 5 and group not in barred)
