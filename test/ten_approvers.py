#!/usr/bin/env python3
"""Runs the built program on hard rules for ten people, and checks what it prints."""
import os
import random
import re
import subprocess
from collections import Counter
from itertools import combinations

PEOPLE = "ABCDEFGHIJ"
GROUPS = [frozenset(group) for size in range(11) for group in combinations(PEOPLE, size)]
FIVES = [group for group in GROUPS if len(group) == 5]


def groups_under(heading, output):
    found = []
    for line in output.partition(heading + ":\n")[2].split("\n\n")[0].splitlines():
        names, times = re.fullmatch(r"  (.*?)(?: \(taken (\d+) times\))?", line).groups()
        found += [frozenset(names.split(", "))] * int(times or 1)
    return found


def printed_tests(output):
    rows = re.findall(r"^  ([A-J]|Needed to pass)((?: +\d+)+)$", output, re.M)
    columns = zip(*(map(int, cells.split()) for _, cells in rows))
    return [dict(zip((name for name, _ in rows), column)) for column in columns]


def check(approves):
    """Returns how many tests the program's answer has."""
    approved = {group for group in GROUPS if approves(group)}
    rules = f"staff = {', '.join(PEOPLE)}\n"
    rules += "".join(f"approve: {', '.join(group)}\n" for group in approved)
    run = subprocess.run(
        [os.environ["PROGRAM"]], input=rules, text=True, capture_output=True, timeout=60
    )
    output = run.stdout
    tests = printed_tests(output)
    assert (run.returncode, run.stderr) == (0 if len(tests) == 1 else 1, ""), run

    join = any if "EITHER" in output or "ANY ONE" in output else all
    for group in GROUPS:
        passes = join(sum(test[name] for name in group) >= test["Needed to pass"] for test in tests)
        assert passes == (group in approved), (group, output)

    bystanders = {name for name in PEOPLE if all(group - {name} in approved for group in approved)}
    assert groups_under("so zero points", output) == ([bystanders] if bystanders else []), output
    assert {name for name in PEOPLE if all(test[name] == 0 for test in tests)} == bystanders, output

    if len(tests) > 1:
        before, after = groups_under("is approved", output), groups_under("all fail", output)
        assert len(before) == len(after) > 0, output
        assert approved.issuperset(before) and approved.isdisjoint(after), output
        assert sum(map(Counter, before), Counter()) == sum(map(Counter, after), Counter()), output

    return len(tests)


def score(weights, group):
    return sum(weights[PEOPLE.index(name)] for name in group)


for needed in range(1, 11):
    assert check(lambda group: len(group) >= needed) == 1

# It takes three groups to show that this magic square has no points. J has no say.
square = [1001, 1010, 989, 1030, 1100, 870, 969, 890, 1141, 0]
rows = [set("ABC"), set("DEF"), set("GHI")]
assert check(lambda group: score(square, group) > 3000 or group - {"J"} in rows) > 1

rng = random.Random(1)
for _ in range(20):
    weights = [rng.randrange(200) for _ in PEOPLE]
    assert check(lambda group: 2 * score(weights, group) > sum(weights)) == 1

# "Any five, except these" makes the search for a split work hard.
for exceptions in [2, 3, 5, 7, 9, 12, 20, 126]:
    barred = rng.sample(FIVES, exceptions)
    check(lambda group: len(group) >= 5 and group not in barred)
