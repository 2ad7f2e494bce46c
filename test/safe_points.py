#!/usr/bin/env python3
"""Compares all that --safe prints, with and without --total, with a slow model of its rules."""
import random
from collections import Counter
from itertools import combinations

from command import PEOPLE, TABLE, Test, groups_of, listed, printed_tests, rules_file, run

END_OF_EVIDENCE = "of the new groups would pass.\n\n"
outcomes = Counter()  # What became of each total.


def minimal(groups):
    return {group for group in groups if not any(group - {name} in groups for name in group)}


def conflict(passing, failing):
    """Whether no points can pass all of one set of vectors, and fail all of the other.

    By Farkas's lemma, that's so if some mix of the passing ones is nowhere above some mix of the
    failing ones. This looks for such mixes by the primal simplex method, without fractions.
    """
    columns = [(*counts, -1, 0, 0) for counts in passing]
    columns += [(*(-count for count in counts), 1, 1, -1) for counts in failing]
    height = len(columns[0]) - 1
    columns += [[int(row == slack) for row in range(height + 1)] for slack in range(height)]
    columns.append([0] * (height - 1) + [1, 0])
    rows, divisor = [list(row) for row in zip(*columns)], 1
    while rows[-1][-1] == 0:
        entering = min(range(len(columns) - 1), key=rows[-1].__getitem__)
        if rows[-1][entering] >= 0:
            return False

        # Ties are broken by the slack columns, so that it can't cycle.
        pivot = min(
            (row for row in rows[:-1] if row[entering] > 0),
            key=lambda row: [cell / row[entering] for cell in row[: -height - 2 : -1]],
        )
        for row in rows:
            if row is not pivot:
                gain, loss = pivot[entering], row[entering]
                row[:] = [(a * gain - b * loss) // divisor for a, b in zip(row, pivot)]
        divisor = pivot[entering]

    return True


def score(weights, counts):
    return sum(weight * count for weight, count in zip(weights, counts))


def all_safe_weights(limits, failing, total):
    """Lists all the weights, each up to its limit, that keep every failing vector below the total."""
    found = [()]
    for limit in limits:
        found = [(*weights, last) for weights in found for last in range(limit + 1)]
        found = [w for w in found if all(score(w, counts) < total for counts in failing)]
    return found


class Office:
    """A rules file and what it means. Each of its lines is a text and the groups that meet it."""

    def __init__(self, people, roles, lines):
        self.people = people
        self.rules = rules_file([text for text, _ in lines], roles, people)
        self.meeting = {number: met for number, (_, met) in enumerate(lines, len(roles) + 2)}
        self.groups = groups_of(people)
        self.everyone = frozenset(people)
        self.approved = set().union(*self.meeting.values())
        self.approved_in_order = [group for group in self.groups if group in self.approved]
        self.idle = {name for name in people if not self.matters(name)}

        classes = {frozenset(b for b in people if a == b or self.can_swap(a, b)) for a in people}
        self.classes = sorted(classes, key=min)

        # These are the makeups of the largest refused groups.
        blockers = minimal({self.everyone - group for group in set(self.groups) - self.approved})
        self.failing = {self.makeup(self.everyone - group) for group in blockers}

    def matters(self, name):
        return any(group - {name} not in self.approved for group in self.approved)

    def can_swap(self, a, b):
        with_one = (group for group in self.approved if len(group & {a, b}) == 1)
        return all(group ^ {a, b} in self.approved for group in with_one)

    def makeup(self, group):
        """How many members the group has from each class."""
        return tuple(len(group & members) for members in self.classes)

    def least_makeups(self, groups):
        return {self.makeup(group) for group in minimal(groups)}

    def can_safely_pass(self, groups):
        return not conflict(self.least_makeups(groups), self.failing)

    def rules_approving(self, groups):
        return rules_file(map(listed, minimal(groups)), approvers=self.people)


def table_of(test):
    rows = [("Approver", "Points"), *sorted(test.points.items()), ("Needed to pass", test.needed)]
    return "".join(f"  {name:<14}  {cell:>6}\n" for name, cell in rows)


def expected_answer(office, opening, table):
    """All that should be printed along with this table of safe points."""
    [test] = printed_tests(table)
    passing = test.passing(office.groups)
    working = ", ".join(str(number) for number, met in office.meeting.items() if met <= passing)
    answer = f"{opening}These safe points pass {len(passing)} of the {len(office.approved)} "
    answer += f"approved groups, and no refused group.\n\n{table}\n"
    answer += f"Lines that work as written: {working or 'none'}\n\n"
    answer += "Approved by the rules, but short of points:\n"
    answer += "".join(shortfall_rows(office, test, passing))

    zeros = {name for name in office.people if test.points[name] == 0}
    assert office.idle <= zeros, office.rules
    if silenced := zeros - office.idle:
        answer += "\nConsent matters under the rules, but gets zero points:\n"
        answer += f"  {listed(silenced)}\n"
    return answer


def shortfall_rows(office, test, passing):
    alike = {}
    for group in sorted(minimal(office.approved) - passing, key=office.groups.index):
        alike.setdefault(office.makeup(group), []).append(group)
    for group, *others in alike.values():
        number = min(number for number, met in office.meeting.items() if group in met)
        extra = min(
            (extra for extra in office.groups if not extra & group and extra | group in passing),
            key=lambda extra: (len(extra), -test.score(extra)),
        )
        like_it = f", and {len(others)} like it" if others else ""
        yield f"  {listed(group)} (line {number}{like_it}): add {listed(extra)}\n"


def check_safe(office, opening, output):
    """Checks the answer to --safe, and returns the groups that its points pass."""
    [test] = printed_tests(output)
    passing = test.passing(office.groups)
    assert passing <= office.approved and office.can_safely_pass(passing), office.rules
    for members in office.classes:
        assert len({test.points[name] for name in members}) == 1, office.rules

    # Better points would do all that these do up to some line or group, and then serve that too.
    served = set()
    for wanted in [*office.meeting.values(), *({group} for group in office.approved_in_order)]:
        if wanted <= passing:
            served |= wanted
        else:
            assert not office.can_safely_pass(served | wanted), office.rules

    exact = run(office.rules_approving(passing))
    assert (exact.returncode, exact.stderr) == (0, ""), (office.rules, exact)
    expected = expected_answer(office, opening, TABLE.search(exact.stdout)[0])
    assert output == expected, (office.rules, output, expected)
    return passing


def best_out_of(office, total):
    """Finds the best safe points out of this total by trying them all."""
    limits = [0 if members <= office.idle else total for members in office.classes]
    rivals = all_safe_weights(limits, office.failing, total)
    wishes = [office.least_makeups(met) for met in office.meeting.values()]
    wishes += [{counts} for counts in dict.fromkeys(map(office.makeup, office.approved_in_order))]
    for wish in wishes:
        granting = [w for w in rivals if all(score(w, counts) >= total for counts in wish)]
        rivals = granting or rivals

    sizes = office.makeup(office.everyone)
    best = min(rivals, key=lambda weights: (score(weights, sizes), weights))
    points = {name: weight for members, weight in zip(office.classes, best) for name in members}
    return Test(points, total)


def check_total(office, opening, usually_passing, total):
    """Checks the answer to --safe --total, and returns what became of the total."""
    best = best_out_of(office, total)
    passing = best.passing(office.groups)
    done = run(office.rules, "--safe", "--total", total)
    if not passing:
        assert (done.returncode, done.stdout) == (2, ""), (office.rules, done)
        assert f"--total {total} can't be used" in done.stderr, (office.rules, done)
        return "refused"

    # Where the usual safe points can be converted, they are, just as exact ones would be.
    table, outcome = table_of(best), "fitted"
    if passing == usually_passing:
        if converted := run(office.rules_approving(passing), "--total", total).stdout:
            table, outcome = TABLE.search(converted)[0], "converted"
            assert printed_tests(table)[0].passing(office.groups) == passing, (office.rules, table)

    expected = expected_answer(office, opening, table)
    assert (done.returncode, done.stdout, done.stderr) == (1, expected, ""), (office.rules, done)
    return outcome


def check(office):
    """Returns what --safe printed."""
    plain, safe = run(office.rules), run(office.rules, "--safe")
    assert plain.stderr == safe.stderr == "", (office.rules, plain, safe)
    assert safe.returncode == plain.returncode, office.rules
    if plain.returncode == 0:
        assert safe.stdout == plain.stdout, office.rules
        return safe.stdout

    opening = plain.stdout[: plain.stdout.index(END_OF_EVIDENCE)] + END_OF_EVIDENCE
    passing = check_safe(office, opening, safe.stdout)

    # These totals are as high as trying all the points allows.
    highest = min(100, int(200_000 ** (1 / len(office.classes))) + 2)
    for total in [random.Random(office.rules).randrange(1, highest), highest]:
        outcomes[check_total(office, opening, passing, total)] += 1

    return safe.stdout


def line_of(people, parts):
    """Each part is its text, a count, and who may fill those places."""
    teams = {frozenset()}
    for _, count, role in parts:
        teams = {team.union(new) for team in teams for new in combinations(set(role) - team, count)}
    met = {group for group in groups_of(people) if any(team <= group for team in teams)}
    return " and ".join(text for text, _, _ in parts), met


def check_teams(teams):
    lines = [line_of(PEOPLE, [(name, 1, name) for name in team]) for team in teams]
    return check(Office(PEOPLE, {}, lines))


def check_drawn(rng):
    people = PEOPLE[: rng.randint(4, 10)]
    roles = {f"role {n}": rng.sample(people, rng.randint(2, 4)) for n in range(rng.randint(2, 4))}
    if rng.random() < 0.5:  # Then nobody has two roles, and more people are interchangeable.
        order, count = rng.sample(people, len(people)), min(len(roles), len(people) // 2)
        roles = {f"role {n}": order[n::count] for n in range(count)}

    parts = [(name, 1, name) for name in rng.sample(people, 3)]
    for title, role in roles.items():
        parts += [(f"{count} of {title}", count, role) for count in range(1, len(role) + 1)]

    lines, wanted = [], rng.randint(1, 5)
    while len(lines) < wanted:
        chosen = rng.sample(parts, rng.randint(2, 3))
        chosen.sort(key=lambda part: " of " in part[0])  # A name can't follow a number and "of".
        text, met = line_of(people, chosen)
        if met:
            lines.append((text, met))
    return check(Office(people, roles, lines))


rng = random.Random(1)
outputs = "".join(check_drawn(rng) for _ in range(400))
for phrase in ["exactly the same", "written: none", "like it", "never matters", "but gets zero"]:
    assert phrase in outputs, phrase

# Hardly anyone is interchangeable in these, which makes the search work hard.
for size, count in [(2, 8), (3, 12), (4, 30), (5, 126), (5, 245), (7, 20)]:
    assert "safe points" in check_teams(rng.sample(list(combinations(PEOPLE, size)), count))

assert len(outcomes) == 3 and outcomes["fitted"] >= 100, outcomes
