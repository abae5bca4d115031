#!/usr/bin/env python3
"""Runs the built program, $PROGRAM, with --errors on a national survey, in an empty folder.

The errors are checked one pair of households at a time, in decimals of 80 digits. That's too slow
for every pair, so just the camels are checked, which few households keep. With the argument `all`,
every total is, which takes many minutes.
"""
import random
import sys
from collections import Counter, defaultdict
from decimal import Decimal, getcontext
from functools import lru_cache
from itertools import combinations
from math import comb, prod

from common import name, run, write, write_frame

INTERVIEWS, STRATA, DISTRICTS, DISTRICTS_DRAWN, SITES_DRAWN = 12_000, 21, 16, 5, 30
LIVESTOCK = ["sheep", "goats", "cattle", "horses", "camels"]
TOTALS = ["households", *LIVESTOCK]
CHECKED = TOTALS if sys.argv[1:] == ["all"] else ["camels"]

rng = random.Random(1)
getcontext().prec = 80

# A district is (stratum, number), and a site is (stratum, number, number).
districts = [(stratum, n) for stratum in range(STRATA) for n in range(DISTRICTS)]
size = {district: rng.randint(300, 500) for district in districts}
sample = [
    (stratum, n, site)
    for stratum in range(STRATA)
    for n in rng.sample(range(DISTRICTS), DISTRICTS_DRAWN)
    for site in rng.sample(range(size[stratum, n]), SITES_DRAWN)
]


def camps_around(site, far):
    """Three in ten households use several districts. `far` of those may be in any stratum."""
    homes = [site[:2]] * rng.randint(0, 3)
    if rng.random() < 0.3:
        near = [d for d in districts if d[0] == site[0] and d != site[:2]]
        homes = [rng.choice(districts if rng.random() < far else near) for _ in range(3)]
    return frozenset([site, *((*home, rng.randrange(size[home])) for home in homes)])


@lru_cache(maxsize=100_000)
def stratum_miss(counts):
    misses = [
        Decimal(comb(size[d] - count, SITES_DRAWN)) / comb(size[d], SITES_DRAWN)
        for d, count in counts
    ]
    return sum(
        prod(chosen) * comb(DISTRICTS - len(misses), DISTRICTS_DRAWN - n)
        for n in range(min(len(misses), DISTRICTS_DRAWN) + 1)
        for chosen in combinations(misses, n)
    ) / comb(DISTRICTS, DISTRICTS_DRAWN)


def chance(camps):
    strata = defaultdict(Counter)
    for camp in camps:
        strata[camp[0]][camp[:2]] += 1
    return 1 - prod(stratum_miss(frozenset(counts.items())) for counts in strata.values())


def expected_errors(households):
    kept = [
        (camps, {camp[0] for camp in camps}, chance(camps), amounts)
        for camps, amounts in households
        if any(amounts[total] for total in CHECKED)
    ]
    variances = dict.fromkeys(CHECKED, 0)
    for camps, strata, own, amounts in kept:
        for other_camps, other_strata, other, other_amounts in kept:
            if strata & other_strata:
                factor = 1 / (own * other) - 1 / (own + other - chance(camps | other_camps))
                for total in CHECKED:
                    variances[total] += amounts[total] * other_amounts[total] * factor

    for total, variance in variances.items():
        sampled = sum(amounts[total] for *_, amounts in kept)
        weighted = sum(amounts[total] / own for *_, own, amounts in kept)
        error = variance.sqrt()
        reach = Decimal("1.96") * error
        low, high = max(weighted - reach, sampled), weighted + reach
        numbers = [weighted, variance, error, 100 * error / weighted, low, high]
        yield [total, str(sampled), *(f"{number:.2f}" for number in numbers)]


def totals(*options):
    return [list(row.values()) for row in run("totals", *options)]


write_frame(DISTRICTS_DRAWN, dict.fromkeys(districts, SITES_DRAWN), size)

# The more strata a household uses, the more pairs aren't independent.
for far in [0.1, 1]:
    sites = [rng.choice(sample) for _ in range(INTERVIEWS)]
    households = []
    for site in sites:
        amounts = {kind: rng.randrange(900) for kind in LIVESTOCK} | {"households": 1}
        amounts["camels"] *= rng.random() < 0.05
        households.append((camps_around(site, far), amounts))

    write(
        "camps.csv",
        ["household", "site"],
        [(h, name(site)) for h, (camps, _) in enumerate(households) for site in camps],
    )
    write(
        "interviews.csv",
        ["household", "site", *LIVESTOCK],
        [(h, name(site), *map(households[h][1].get, LIVESTOCK)) for h, site in enumerate(sites)],
    )

    rows = totals("--errors")
    assert [row[:3] for row in rows] == totals()
    assert [row for row in rows if row[0] in CHECKED] == list(expected_errors(households)), rows

    campers = [each for each in households if any(camp[0] == 7 for camp in each[0])]
    rows = totals("--errors", "--stratum=7")
    assert [row for row in rows if row[0] in CHECKED] == list(expected_errors(campers)), rows
