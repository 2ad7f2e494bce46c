#!/usr/bin/env python3
"""Checks that --safe stays quick on long files for ten people."""
import random
import resource
from itertools import combinations

from command import PEOPLE, listed, rules_file, run

MAX_CPU_SECONDS = 5


def cpu_seconds():
    return resource.getrusage(resource.RUSAGE_CHILDREN).ru_utime


def check(roles, lines, total):
    rules = rules_file(lines, roles)
    for options in [[], ["--total", total]]:
        before = cpu_seconds()
        done = run(rules, "--safe", *options)
        assert (done.returncode, done.stderr) == (1, ""), done
        assert "These safe points" in done.stdout, done
        assert cpu_seconds() - before < MAX_CPU_SECONDS


rng = random.Random(1)

# Half of the groups of five, each many times over.
fives = rng.sample([listed(group) for group in combinations(PEOPLE, 5)], 126)
check({}, rng.choices(fives, k=20_000), 10)

# Lines that each take in many groups.
left, right = (["".join(trio) for trio in combinations(side, 3)] for side in ["ABCDE", "FGHIJ"])
lines = [f"2 {a}, 2 {b}, {name}" for a in left for b in right for name in PEOPLE]
roles = {trio: trio for trio in left + right}
check(roles, ["A, B, F", "C, G, H"] + rng.choices(lines, k=20_000), 5)

# This takes over a minute if the search asks for the smallest points after each line.
teams = """
BFGHIJ ABCGHI BCFHIJ BCDHIJ ABDFGJ CDFHIJ ABDEFH ACEFGHJ AEFGHI ADEFHIJ BEGHIJ ACEGHI BCFGHJ ABFGHJ
ACEFHIJ BDGHIJ BCDGHJ BCDFHJ ABEFGH DEFGIJ ADGHIJ ACDFGI CDEFHI ABCDGI ACDFGH ABCDEF ABCEHI DFGHIJ
ACDFIJ ACDEGI ABEGIJ CDGHIJ BCDEIJ ABCEFG BDEFGJ ACDEHIJ ACFGIJ ABCDFH CDEGIJ ABCEGH ABCGIJ ABCDIJ
BCDFIJ CDFGHI ACDEFHJ ABDHIJ ABDEFI ABCEFHJ ABDEHI BCEFHI ABEFGI DEGHIJ CDFGHJ BDEGHI ABCFIJ ABDEIJ
CDFGIJ BCDGHI ACDEGHJ ABCDEH ACDEFI BCDFGH BCDEFG ABCDFG ACDGIJ BCEFGJ BDFHIJ CEFGIJ BCDEGH ACDEFGJ
ACDFHI BCDFHI ABCDGJ BCDEFH BCDEFI ABCEGI ABDEGH CDEFGI BCEGHI BCDFGJ BCFGIJ BDEFIJ ABFHIJ ABCDHI
ACEFGI ADFGHI ADFGIJ ABFGHI BCDEGI BDEFGI ABDFIJ BDEFGH ABDEFG BCEHIJ ADEGHI BDEFHI ADEFGI BCDGIJ
BDEGHJ BCDEGJ ABDGHI ABCDFJ CDEFGH ACDGHI ABCEFI BCDEHI ABCDEI ABFGIJ BDEGIJ ABCDGH BDFGHI BDFGIJ
BEFGIJ BDFGHJ ABDGHJ ABDFGI ABDGIJ ACFGHI ABDFHI ABCHIJ BCEFGH BEFHIJ BCEFIJ ABCFHI ADEFGHJ BCEFGI
DEFGHI ABCFGJ BEFGHI ABGHIJ BCGHIJ BCDFGI CEFGHI ABCFGH ABCDFI BCEGIJ ABEFHI ABCFGI ABDFGH ABCDEG
BDEHIJ CFGHIJ BCFGHI ABDEGI ABEGHI CDEFIJ CDEGHI
"""
check({}, [listed(team) for team in teams.split()], 313)
