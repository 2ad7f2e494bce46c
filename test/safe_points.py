#!/usr/bin/env python3
"""Compares all that --safe prints, with and without --total, with a slow model of its rules."""
import os
import random
import re
import subprocess
from collections import Counter
from itertools import combinations

NAMES = "ABCDEFGHIJ"
END_OF_EVIDENCE = "of the new groups would pass.\n\n"
outcomes = Counter()  # What became of each total.


def run_command(rules, *options):
    command = [os.environ["PROGRAM"], *options]
    return subprocess.run(command, input=rules, text=True, capture_output=True, timeout=60)


def run(rules, *options):
    done = run_command(rules, *options)
    assert done.stderr == "", done
    return done.returncode, done.stdout


def groups_of(people):
    """Lists every group in order, since that's how `combinations` goes."""
    return [frozenset(group) for size in range(11) for group in combinations(people, size)]


def listed(group):
    return ", ".join(sorted(group))


def minimal(groups):
    return {group for group in groups if not any(group - {name} in groups for name in group)}


def conflict(passing, failing):
    """Whether no points can pass all of one set of vectors, and fail all of the other.

    By Farkas's lemma, that's so if some mix of the passing ones is nowhere above some mix of the
    failing ones. This looks for such mixes by the primal simplex method, without fractions.
    """
    columns = [(*counts, -1, 0, 0) for counts in passing]
    columns += [(*(-count for count in counts), 1, 1, -1) for counts in failing]
    height = len(columns[0]) - 1
    columns += [[int(row == slack) for row in range(height + 1)] for slack in range(height)]
    columns.append([0] * (height - 1) + [1, 0])
    rows, divisor = [list(row) for row in zip(*columns)], 1
    while rows[-1][-1] == 0:
        entering = min(range(len(columns) - 1), key=rows[-1].__getitem__)
        if rows[-1][entering] >= 0:
            return False

        # Ties are broken by the slack columns, so that it can't cycle.
        pivot = min(
            (row for row in rows[:-1] if row[entering] > 0),
            key=lambda row: [cell / row[entering] for cell in row[: -height - 2 : -1]],
        )
        for row in rows:
            if row is not pivot:
                gain, loss = pivot[entering], row[entering]
                row[:] = [(a * gain - b * loss) // divisor for a, b in zip(row, pivot)]
        divisor = pivot[entering]

    return True


def score(weights, counts):
    return sum(weight * count for weight, count in zip(weights, counts))


def all_safe_weights(limits, failing, total):
    """Lists all the weights, each up to its limit, that keep every failing vector below the total."""
    found = [()]
    for limit in limits:
        found = [(*weights, last) for weights in found for last in range(limit + 1)]
        found = [w for w in found if all(score(w, counts) < total for counts in failing)]
    return found


def points_in(output):
    return {name: int(cell) for name, cell in re.findall(r"^  ([A-J]) +(\d+)$", output, re.M)}


def table_of(points, total):
    rows = [("Approver", "Points"), *sorted(points.items()), ("Needed to pass", total)]
    return "".join(f"  {name:<14}  {cell:>6}\n" for name, cell in rows)


def check(people, roles, lines):
    """Each line is its text and the groups that meet it. Returns what was printed."""
    heading = f"approvers: {listed(people)}\n"
    rules = heading + "".join(f"{title} = {listed(role)}\n" for title, role in roles.items())
    rules += "".join(f"approve: {text}\n" for text, _ in lines)
    meeting = {number: met for number, (_, met) in enumerate(lines, len(roles) + 2)}
    (code, plain), (safe_code, output) = run(rules), run(rules, "--safe")
    assert safe_code == code, rules
    if code == 0:
        assert output == plain, rules
        return output

    groups = groups_of(people)
    approved = set().union(*meeting.values())
    idle = {name for name in people if all(group - {name} in approved for group in approved)}

    def can_swap(a, b):
        return all(group ^ {a, b} in approved for group in approved if len(group & {a, b}) == 1)

    classes = {frozenset(b for b in people if a == b or can_swap(a, b)) for a in people}
    classes = sorted(classes, key=min)

    def makeup(group):
        return tuple(len(group & members) for members in classes)

    points = points_in(output)
    total = int(re.search(r"Needed to pass +(\d+)", output)[1])
    passing = {group for group in groups if sum(points[name] for name in group) >= total}
    assert passing <= approved, rules
    assert all(len({points[name] for name in members}) == 1 for members in classes), rules

    # Better points would do all that these do up to some line or group, and then serve that too.
    everyone = groups[-1]
    blockers = minimal({everyone - group for group in groups if group not in approved})
    failing = {makeup(everyone - group) for group in blockers}
    assert not conflict({makeup(group) for group in minimal(passing)}, failing), rules
    served = set()
    for wanted in [*meeting.values(), *({group} for group in groups if group in approved)]:
        if wanted <= passing:
            served |= wanted
        else:
            assert conflict({makeup(group) for group in minimal(served | wanted)}, failing), rules

    def answer(points, passing, table):
        working = ", ".join(str(number) for number, met in meeting.items() if met <= passing)
        expected = plain[: plain.index(END_OF_EVIDENCE)] + END_OF_EVIDENCE
        expected += f"These safe points pass {len(passing)} of the {len(approved)} approved "
        expected += f"groups, and no refused group.\n\n{table}\n"
        expected += f"Lines that work as written: {working or 'none'}\n\n"
        expected += "Approved by the rules, but short of points:\n"

        alike = {}
        for group in sorted(minimal(approved) - passing, key=groups.index):
            alike.setdefault(makeup(group), []).append(group)
        for group, *others in alike.values():
            number = min(number for number, met in meeting.items() if group in met)
            extra = min(
                (extra for extra in groups if not extra & group and extra | group in passing),
                key=lambda extra: (len(extra), -sum(points[name] for name in extra)),
            )
            like_it = f", and {len(others)} like it" if others else ""
            expected += f"  {listed(group)} (line {number}{like_it}): add {listed(extra)}\n"

        assert all(points[name] == 0 for name in idle), rules
        if silenced := {name for name in people if points[name] == 0} - idle:
            expected += "\nConsent matters under the rules, but gets zero points:\n"
            expected += f"  {listed(silenced)}\n"
        return expected

    stricter = heading + "".join(f"approve: {listed(team)}\n" for team in minimal(passing))
    code, exact = run(stricter)
    assert code == 0, rules
    expected = answer(points, passing, exact[exact.index("  Approver") :])
    assert output == expected, (rules, output, expected)

    # These totals are as high as trying all the points allows.
    highest = min(100, int(200_000 ** (1 / len(classes))) + 2)
    wishes = [{makeup(group) for group in minimal(met)} for met in meeting.values()]
    wishes += [{counts} for counts in dict.fromkeys(makeup(g) for g in groups if g in approved)]
    for total in [random.Random(rules).randrange(1, highest), highest]:
        limits = [0 if members <= idle else total for members in classes]
        rivals = all_safe_weights(limits, failing, total)
        for wish in wishes:
            granting = [w for w in rivals if all(score(w, counts) >= total for counts in wish)]
            rivals = granting or rivals

        best = min(rivals, key=lambda weights: (score(weights, makeup(everyone)), weights))
        fitted = {name: weight for members, weight in zip(classes, best) for name in members}
        reaching = {group for group in groups if sum(fitted[name] for name in group) >= total}
        done = run_command(rules, "--safe", "--total", str(total))
        if not reaching:
            assert (done.returncode, done.stdout) == (2, ""), (rules, done)
            assert f"--total {total} can't be used" in done.stderr, (rules, done)
            outcomes["refused"] += 1
            continue

        # Where the usual safe points can be converted, they are, just as exact ones would be.
        table, outcome = table_of(fitted, total), "fitted"
        if reaching == passing:
            converted = run_command(stricter, "--total", str(total)).stdout
            if converted:
                table, outcome = converted[converted.index("  Approver") :], "converted"

        expected = answer(points_in(table), reaching, table)
        assert (done.returncode, done.stdout, done.stderr) == (1, expected, ""), (rules, done)
        outcomes[outcome] += 1

    return output


def line_of(people, parts):
    """Each part is its text, a count, and who may fill those places."""
    teams = {frozenset()}
    for _, count, role in parts:
        teams = {team.union(new) for team in teams for new in combinations(set(role) - team, count)}
    met = {group for group in groups_of(people) if any(team <= group for team in teams)}
    return " and ".join(text for text, _, _ in parts), met


def check_teams(teams):
    return check(NAMES, {}, [line_of(NAMES, [(name, 1, name) for name in team]) for team in teams])


def check_drawn(rng):
    people = NAMES[: rng.randint(4, 10)]
    roles = {f"role {n}": rng.sample(people, rng.randint(2, 4)) for n in range(rng.randint(2, 4))}
    if rng.random() < 0.5:  # Then nobody has two roles, and more people are interchangeable.
        order, count = rng.sample(people, len(people)), min(len(roles), len(people) // 2)
        roles = {f"role {n}": order[n::count] for n in range(count)}

    parts = [(name, 1, name) for name in rng.sample(people, 3)]
    for title, role in roles.items():
        parts += [(f"{count} of {title}", count, role) for count in range(1, len(role) + 1)]

    lines, wanted = [], rng.randint(1, 5)
    while len(lines) < wanted:
        chosen = rng.sample(parts, rng.randint(2, 3))
        chosen.sort(key=lambda part: " of " in part[0])  # A name can't follow a number and "of".
        text, met = line_of(people, chosen)
        if met:
            lines.append((text, met))
    return check(people, roles, lines)


rng = random.Random(1)
outputs = "".join(check_drawn(rng) for _ in range(400))
for phrase in ["exactly the same", "written: none", "like it", "never matters", "but gets zero"]:
    assert phrase in outputs, phrase

# Hardly anyone is interchangeable in these, which makes the search work hard.
for size, count in [(2, 8), (3, 12), (4, 30), (5, 126), (5, 245), (7, 20)]:
    assert "safe points" in check_teams(rng.sample(list(combinations(NAMES, size)), count))

assert len(outcomes) == 3 and outcomes["fitted"] >= 100, outcomes
