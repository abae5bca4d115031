#!/usr/bin/env python3
"""Runs the built program, $PROGRAM, on a survey of a whole country, in an empty folder.

The chances are checked by another method than the program's: a sum over each set of the
household's districts that might be drawn. An argument sets the number of households.
"""
import random
import sys
from collections import Counter
from decimal import Decimal, getcontext
from fractions import Fraction
from itertools import combinations
from math import comb, prod

from common import name, run, write, write_frame

HOUSEHOLDS = int(sys.argv[1]) if len(sys.argv) > 1 else 20_000
STRATA, DISTRICTS, DISTRICTS_DRAWN = 21, 16, 6
LIVESTOCK = ["sheep", "goats", "cattle", "horses", "camels"]

rng = random.Random(1)
getcontext().prec = 60

# A district is (stratum, number), and a site is (stratum, number, number).
districts = [(stratum, n) for stratum in range(STRATA) for n in range(DISTRICTS)]
size = {district: rng.randint(300, 1200) for district in districts}
drawn = {district: rng.randint(30, 90) for district in districts}
sample = [
    (stratum, n, site)
    for stratum in range(STRATA)
    for n in rng.sample(range(DISTRICTS), DISTRICTS_DRAWN)
    for site in rng.sample(range(size[stratum, n]), drawn[stratum, n])
]


def camps_around(site):
    camps = {site}
    for _ in range(rng.randint(0, 5)):
        neighbor = (site[0], rng.randrange(DISTRICTS))
        district = rng.choices([site[:2], neighbor, rng.choice(districts)], [6, 3, 1])[0]
        camps.add((*district, rng.randrange(size[district])))
    return sorted(camps)


def chance(camps):
    counts = Counter(camp[:2] for camp in camps)
    miss = Fraction(1)
    for stratum in {district[0] for district in counts}:
        misses = [
            Fraction(comb(size[d] - count, drawn[d]), comb(size[d], drawn[d]))
            for d, count in counts.items()
            if d[0] == stratum
        ]
        miss *= sum(
            prod(chosen) * comb(DISTRICTS - len(misses), DISTRICTS_DRAWN - n)
            for n in range(len(misses) + 1)
            for chosen in combinations(misses, n)
        ) / Fraction(comb(DISTRICTS, DISTRICTS_DRAWN))
    return 1 - miss


camps = [camps_around(rng.choice(sample)) for _ in range(HOUSEHOLDS)]
herds = [[rng.randrange(900) for _ in LIVESTOCK] for _ in camps]
sampled = set(sample)
interviews = [(h, site) for h, sites in enumerate(camps) for site in sites if site in sampled]
rng.shuffle(interviews)

write_frame(DISTRICTS_DRAWN, drawn, size)
write("camps.csv", ["household", "site"], [(h, name(s)) for h, c in enumerate(camps) for s in c])
write(
    "interviews.csv",
    ["household", "site", *LIVESTOCK],
    [(h, name(site), *herds[h]) for h, site in interviews],
)

chances = [chance(sites) for sites in camps]
rows = run("weights")
counted = [row for row in rows if row["status"] == "counted"]
assert len(rows) == len(interviews) > HOUSEHOLDS
assert sorted(int(row["household"]) for row in counted) == list(range(HOUSEHOLDS))
for row in counted:
    expected = chances[int(row["household"])]
    assert (row["chance"], row["weight"]) == (str(expected), str(1 / expected)), row

weights = [Decimal(each.denominator) / each.numerator for each in chances]
columns = [[1] * HOUSEHOLDS, *zip(*herds)]
totals = run("totals")
assert totals == [
    {
        "total": quantity,
        "sampled": str(sum(amounts)),
        "weighted": f"{sum(weight * amount for weight, amount in zip(weights, amounts)):.2f}",
    }
    for quantity, amounts in zip(["households", *LIVESTOCK], columns)
]

# Now each camp that wasn't drawn gets a stray interview, ahead of the real ones.
strays = [(h, site) for h, sites in enumerate(camps) for site in sites if site not in sampled]
write("drawn.csv", ["site"], [(name(site),) for site in sample])
write(
    "interviews.csv",
    ["household", "site", "date", *LIVESTOCK],
    [(h, name(site), "", *[1] * len(LIVESTOCK)) for h, site in strays]
    + [(h, name(site), "2026-07-01", *herds[h]) for h, site in interviews],
)

options = ["--drawn=drawn.csv", "--livestock=camels,sheep"]
rows = run("weights", *options, exit_code=1)
assert [row["note"] for row in rows if row["status"] == "flagged"] == (
    ["the site wasn't drawn"] * len(strays)
)
assert [row for row in rows if row["status"] == "counted"] == counted
assert run("totals", *options, exit_code=1) == [totals[0], totals[5], totals[1]]

# A stratum has the interviews that were held there, and counts every household that camps there.
campers = {h for h, sites in enumerate(camps) if any(site[0] == 7 for site in sites)}
assert run("weights", *options, "--stratum=7", exit_code=1) == [
    row
    for row in rows
    if row["site"].startswith("7-")
    or (row["status"] == "counted" and int(row["household"]) in campers)
]

# Now every camp has a note of two lines, and the household's last camp again in another column.
# The last household has a site there that isn't its own. That gets warnings, and changes no total.
last = HOUSEHOLDS - 1
others = [sites[-1] for sites in camps[:last]] + [min(sampled - set(camps[last]))]
noted = [(h, name(s), "dry\nwell", name(others[h])) for h, c in enumerate(camps) for s in c]
write("camps.csv", ["household", "site", "note;household;site;season", "site_2"], noted)
later = ", ".join(str(2 + 2 * row) for row in range(1, len(noted)))
warnings = [
    f"camps.csv:2: quotes join several lines into one row, also at {later}",
    f"camps need a row each, but other columns have sites: {last}",
    f"{len(strays):,} interviews flagged and given no weight",
]
assert run("totals", *options, exit_code=1, warnings=warnings) == [totals[0], totals[5], totals[1]]
