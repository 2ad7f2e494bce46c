#!/usr/bin/env python3
"""Compares what --total prints with the answer without it, and with the rules, for ten people."""
import os
import random
import re
import subprocess
from collections import Counter
from itertools import combinations

PEOPLE = "ABCDEFGHIJ"
GROUPS = [group for size in range(11) for group in combinations(range(10), size)]  # In order.
TABLE = re.compile(r"^  Approver .*?^  Needed to pass[ \d]+$", re.M | re.S)
outcomes = Counter()


def run(rules, *options):
    command = [os.environ["PROGRAM"], *options]
    return subprocess.run(command, input=rules, text=True, capture_output=True, timeout=60)


def listed(group):
    return ", ".join(PEOPLE[person] for person in group)


def printed_tests(output):
    """Each test is everyone's points, and then its total."""
    rows = TABLE.search(output)[0].splitlines()[1:]
    return list(zip(*(map(int, re.findall(r"-?\d+", row)) for row in rows)))


def passing(test):
    return {group for group in GROUPS if sum(test[person] for person in group) >= test[-1]}


def rules_for(approved):
    lines = "".join(f"approve: {listed(group)}\n" for group in GROUPS if group in approved)
    return f"approvers: {', '.join(PEOPLE)}\n{lines}"


def fits(approved, total):
    return run(rules_for(approved), "--total", str(total)).returncode == 0


def check(approved, totals, *options):
    rules = rules_for(approved)
    plain = run(rules, *options)
    before = printed_tests(plain.stdout)
    kind = "exact" if plain.returncode == 0 else "safe" if options else "split"
    join = set.union if re.search("EITHER|ANY ONE", plain.stdout) else set.intersection
    for total in totals:
        done = run(rules, *options, "--total", str(total))
        rounded = [tuple(-(-cell * total // test[-1]) for cell in test) for test in before]
        leaks = join(*map(passing, rounded)) - approved
        if leaks and done.returncode == 2:
            assert done.stdout == "" and f"--total {total} " in done.stderr, done
            assert done.stderr.endswith(f": {listed(min(leaks, key=GROUPS.index))}\n"), done
            outcomes[kind, "refused"] += 1
            continue

        assert (done.returncode, done.stderr) == (plain.returncode, ""), done
        after = printed_tests(done.stdout)
        if kind == "safe" and leaks and not fits(passing(before[0]), total):
            [fitted] = after
            assert fitted[-1] == total and min(fitted) >= 0, done
            assert set() < passing(fitted) <= approved, done
            opening = plain.stdout.partition("These safe points")[0]
            count = f"These safe points pass {len(passing(fitted))} of the {len(approved)} "
            assert done.stdout.startswith(opening + count), done
            outcomes[kind, "fitted"] += 1
            continue

        assert TABLE.sub("", done.stdout) == TABLE.sub("", plain.stdout), done
        assert len(after) == len(before) and (leaks or after == rounded), done
        assert join(*map(passing, after)) == join(*map(passing, before)), done
        for old, scaled, new in zip(before, rounded, after):
            assert new[-1] == total and min(new) >= 0, done
            assert [cell == 0 for cell in new] == [cell == 0 for cell in old], done
            assert len(set(zip(old, new))) == len(set(old)), done  # Equal points stay equal.
            assert new == scaled or passing(scaled) != passing(old) == passing(new), done
        outcomes[kind, "other points" if leaks else "rounded"] += 1


def draw_weighted(rng):
    limit = rng.choice([3, 6, 20, 200])
    weights = [rng.randrange(limit) for _ in PEOPLE]
    return passing((*weights, 1 + int(sum(weights) * rng.uniform(0.3, 0.8))))


rng = random.Random(1)
for _ in range(20):
    first, second = draw_weighted(rng), draw_weighted(rng)
    totals = [1, rng.randint(2, 30), 100, rng.randint(30, 600), 10_000]
    check(first, totals)
    for approved in [first | second, first & second]:
        check(approved, totals)
        check(approved, totals, "--safe")

# This takes more than two tests.
barred = rng.sample([group for group in GROUPS if len(group) == 5], 126)
check({group for group in GROUPS if len(group) >= 5 and group not in barred}, [10, 100, 10_000])

# Each kind of answer was rounded, replaced and refused, and safe points were also fitted.
assert len(outcomes) == 10, outcomes
