"""Writes a survey's files in the working folder, and runs the built program, $PROGRAM, on them.

A district is (stratum, number), and a site is (stratum, number, number).
"""
import csv
import io
import os
import subprocess
import time


def name(place):
    return "-".join(map(str, place))


def write(path, header, rows):
    with open(path, "w", newline="") as file:
        csv.writer(file).writerows([header, *rows])


def write_frame(districts_drawn, sites_drawn, size):
    """Writes the plan and the sites. `sites_drawn` and `size` have a number for each district."""
    write(
        "plan.csv",
        ["stratum", "districts_drawn", "district", "sites_drawn"],
        [(d[0], districts_drawn, name(d), sites_drawn[d]) for d in size],
    )
    write(
        "sites.csv",
        ["site", "district"],
        [(name((*d, n)), name(d)) for d in size for n in range(size[d])],
    )


def run(table, *options, exit_code=0, warnings=None):
    """Returns the table's rows, each as a dict from heading to cell."""
    files = [f"--{each}={each}.csv" for each in ["plan", "sites", "camps", "interviews"]]
    start = time.monotonic()
    command = [os.environ["PROGRAM"], *files, *options, "--csv", table]
    result = subprocess.run(command, capture_output=True, text=True, timeout=60)
    assert result.returncode == exit_code, (result.returncode, result.stderr[:500])
    if warnings:
        assert result.stderr == f"survey-weights: {'; '.join(warnings)}\n", result.stderr[-500:]
    print(table, *options, f"took {time.monotonic() - start:.1f} s")
    return list(csv.DictReader(io.StringIO(result.stdout)))
