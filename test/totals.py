#!/usr/bin/env python3
"""Compares what --total prints with the answer without it, and with the rules, for ten people."""
import random
from collections import Counter

from command import GROUPS, PEOPLE, TABLE, Test
from command import listed, passing_as_advised, printed_tests, rules_file, run

outcomes = Counter()  # What became of each total, for each kind of answer.


def rules_for(approved):
    return rules_file(listed(group) for group in GROUPS if group in approved)


def fits(approved, total):
    return run(rules_for(approved), "--total", total).returncode == 0


def rounded_up(test, total):
    return Test({name: -(-test.points[name] * total // test.needed) for name in PEOPLE}, total)


def check_converted(old, rounded, new, done):
    assert new.needed == rounded.needed, done
    pairs = {(old.points[name], new.points[name]) for name in PEOPLE} | {(old.needed, new.needed)}
    assert all((before == 0) == (after == 0) for before, after in pairs), done
    assert len(pairs) == len({before for before, _ in pairs}), done  # Equal points stay equal.
    assert new == rounded or rounded.passing() != old.passing() == new.passing(), done


def check_fitted(approved, total, plain, done):
    [fitted] = printed_tests(done.stdout)
    passing = fitted.passing()
    assert fitted.needed == total and set() < passing <= approved, done
    opening = plain.stdout.partition("These safe points")[0]
    count = f"These safe points pass {len(passing)} of the {len(approved)} "
    assert done.stdout.startswith(opening + count), done


def check(approved, totals, *options):
    rules = rules_for(approved)
    plain = run(rules, *options)
    before = printed_tests(plain.stdout)
    passed_before = passing_as_advised(before, plain.stdout)
    kind = "exact" if plain.returncode == 0 else "safe" if options else "split"
    for total in totals:
        done = run(rules, *options, "--total", total)
        rounded = [rounded_up(test, total) for test in before]
        leaks = passing_as_advised(rounded, plain.stdout) - approved
        if leaks and done.returncode == 2:
            assert done.stdout == "" and f"--total {total} " in done.stderr, done
            assert done.stderr.endswith(f": {listed(min(leaks, key=GROUPS.index))}\n"), done
            outcomes[kind, "refused"] += 1
            continue

        assert (done.returncode, done.stderr) == (plain.returncode, ""), done
        if kind == "safe" and leaks and not fits(passed_before, total):
            check_fitted(approved, total, plain, done)
            outcomes[kind, "fitted"] += 1
            continue

        after = printed_tests(done.stdout)
        assert TABLE.sub("", done.stdout) == TABLE.sub("", plain.stdout), done
        assert len(after) == len(before) and (leaks or after == rounded), done
        assert passing_as_advised(after, plain.stdout) == passed_before, done
        for old, scaled, new in zip(before, rounded, after):
            check_converted(old, scaled, new, done)
        outcomes[kind, "other points" if leaks else "rounded"] += 1


def draw_weighted(rng):
    limit = rng.choice([3, 6, 20, 200])
    points = {name: rng.randrange(limit) for name in PEOPLE}
    return Test(points, 1 + int(sum(points.values()) * rng.uniform(0.3, 0.8))).passing()


rng = random.Random(1)
for _ in range(20):
    first, second = draw_weighted(rng), draw_weighted(rng)
    totals = [1, rng.randint(2, 30), 100, rng.randint(30, 600), 10_000]
    check(first, totals)
    for approved in [first | second, first & second]:
        check(approved, totals)
        check(approved, totals, "--safe")

# This takes more than two tests.
barred = rng.sample([group for group in GROUPS if len(group) == 5], 126)
check({group for group in GROUPS if len(group) >= 5 and group not in barred}, [10, 100, 10_000])

# Each kind of answer was rounded, replaced and refused, and safe points were also fitted.
assert len(outcomes) == 10, outcomes
