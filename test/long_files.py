#!/usr/bin/env python3
"""Checks that --safe stays quick on long files for ten people."""
import os
import random
import resource
import subprocess
from itertools import combinations

PEOPLE = "ABCDEFGHIJ"
MAX_CPU_SECONDS = 5


def cpu_seconds():
    return resource.getrusage(resource.RUSAGE_CHILDREN).ru_utime


def check(roles, lines):
    rules = f"approvers: {', '.join(PEOPLE)}\n"
    rules += "".join(f"{title} = {', '.join(members)}\n" for title, members in roles.items())
    rules += "".join(f"approve: {line}\n" for line in lines)
    before = cpu_seconds()
    command = [os.environ["PROGRAM"], "--safe"]
    run = subprocess.run(command, input=rules, text=True, capture_output=True, timeout=60)
    assert (run.returncode, run.stderr) == (1, "") and "These safe points" in run.stdout, run
    assert cpu_seconds() - before < MAX_CPU_SECONDS


rng = random.Random(1)

# Half of the groups of five, each many times over.
fives = rng.sample([", ".join(group) for group in combinations(PEOPLE, 5)], 126)
check({}, rng.choices(fives, k=20_000))

# Lines that each take in many groups.
left, right = (["".join(trio) for trio in combinations(side, 3)] for side in ["ABCDE", "FGHIJ"])
lines = [f"2 {a}, 2 {b}, {name}" for a in left for b in right for name in PEOPLE]
check({trio: trio for trio in left + right}, ["A, B, F", "C, G, H"] + rng.choices(lines, k=20_000))
