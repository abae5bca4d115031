#!/usr/bin/env python3
"""Runs the built program, $PROGRAM, with --errors on a national survey, in an empty folder.

The errors are checked one pair of households at a time, in decimals of 80 digits. That's too slow
for every pair, so just the camels are checked, which few households keep. With the argument `all`,
every total is, which takes many minutes.
"""
import csv
import io
import os
import random
import subprocess
import sys
import time
from collections import Counter, defaultdict
from decimal import Decimal, getcontext
from functools import lru_cache
from itertools import combinations
from math import comb, prod

INTERVIEWS, STRATA, DISTRICTS, DISTRICTS_DRAWN, SITES_DRAWN = 12_000, 21, 16, 5, 30
LIVESTOCK = ["sheep", "goats", "cattle", "horses", "camels"]
TOTALS = ["households", *LIVESTOCK]
CHECKED = TOTALS if sys.argv[1:] == ["all"] else ["camels"]

rng = random.Random(1)
getcontext().prec = 80

# A district is (stratum, number), and a site is (stratum, number, number).
districts = [(stratum, n) for stratum in range(STRATA) for n in range(DISTRICTS)]
size = {district: rng.randint(300, 500) for district in districts}
sample = [
    (stratum, n, site)
    for stratum in range(STRATA)
    for n in rng.sample(range(DISTRICTS), DISTRICTS_DRAWN)
    for site in rng.sample(range(size[stratum, n]), SITES_DRAWN)
]


def camps_around(site, far):
    """Three in ten households use several districts. `far` of those may be in any stratum."""
    homes = [site[:2]] * rng.randint(0, 3)
    if rng.random() < 0.3:
        near = [d for d in districts if d[0] == site[0] and d != site[:2]]
        homes = [rng.choice(districts if rng.random() < far else near) for _ in range(3)]
    return frozenset([site, *((*home, rng.randrange(size[home])) for home in homes)])


@lru_cache(maxsize=100_000)
def stratum_miss(counts):
    misses = [
        Decimal(comb(size[d] - count, SITES_DRAWN)) / comb(size[d], SITES_DRAWN)
        for d, count in counts
    ]
    return sum(
        prod(chosen) * comb(DISTRICTS - len(misses), DISTRICTS_DRAWN - n)
        for n in range(min(len(misses), DISTRICTS_DRAWN) + 1)
        for chosen in combinations(misses, n)
    ) / comb(DISTRICTS, DISTRICTS_DRAWN)


def chance(camps):
    strata = defaultdict(Counter)
    for camp in camps:
        strata[camp[0]][camp[:2]] += 1
    return 1 - prod(stratum_miss(frozenset(counts.items())) for counts in strata.values())


def expected_errors(households):
    kept = [
        (camps, {camp[0] for camp in camps}, chance(camps), amounts)
        for camps, amounts in households
        if any(amounts[total] for total in CHECKED)
    ]
    variances = dict.fromkeys(CHECKED, 0)
    for camps, strata, own, amounts in kept:
        for other_camps, other_strata, other, other_amounts in kept:
            if strata & other_strata:
                factor = 1 / (own * other) - 1 / (own + other - chance(camps | other_camps))
                for total in CHECKED:
                    variances[total] += amounts[total] * other_amounts[total] * factor

    for total, variance in variances.items():
        sampled = sum(amounts[total] for *_, amounts in kept)
        weighted = sum(amounts[total] / own for *_, own, amounts in kept)
        error = variance.sqrt()
        reach = Decimal("1.96") * error
        low, high = max(weighted - reach, sampled), weighted + reach
        numbers = [weighted, variance, error, 100 * error / weighted, low, high]
        yield [total, str(sampled), *(f"{number:.2f}" for number in numbers)]


def name(place):
    return "-".join(map(str, place))


def write(path, header, rows):
    with open(path, "w", newline="") as file:
        csv.writer(file).writerows([header, *rows])


def run(*options):
    files = [f"--{each}={each}.csv" for each in ["plan", "sites", "camps", "interviews"]]
    start = time.monotonic()
    command = [os.environ["PROGRAM"], *files, *options, "--csv", "totals"]
    result = subprocess.run(command, stdout=subprocess.PIPE, text=True, check=True, timeout=60)
    print("totals", *options, f"took {time.monotonic() - start:.1f} s")
    return list(csv.reader(io.StringIO(result.stdout)))[1:]


write(
    "plan.csv",
    ["stratum", "districts_drawn", "district", "sites_drawn"],
    [(d[0], DISTRICTS_DRAWN, name(d), SITES_DRAWN) for d in districts],
)
write(
    "sites.csv",
    ["site", "district"],
    [(name((*d, n)), name(d)) for d in districts for n in range(size[d])],
)

# The more strata a household uses, the more pairs aren't independent.
for far in [0.1, 1]:
    sites = [rng.choice(sample) for _ in range(INTERVIEWS)]
    households = []
    for site in sites:
        amounts = {kind: rng.randrange(900) for kind in LIVESTOCK} | {"households": 1}
        amounts["camels"] *= rng.random() < 0.05
        households.append((camps_around(site, far), amounts))

    write(
        "camps.csv",
        ["household", "site"],
        [(h, name(site)) for h, (camps, _) in enumerate(households) for site in camps],
    )
    write(
        "interviews.csv",
        ["household", "site", *LIVESTOCK],
        [(h, name(site), *map(households[h][1].get, LIVESTOCK)) for h, site in enumerate(sites)],
    )

    rows = run("--errors")
    assert [row[:3] for row in rows] == run()
    assert [row for row in rows if row[0] in CHECKED] == list(expected_errors(households)), rows

    campers = [each for each in households if any(camp[0] == 7 for camp in each[0])]
    rows = run("--errors", "--stratum=7")
    assert [row for row in rows if row[0] in CHECKED] == list(expected_errors(campers)), rows
