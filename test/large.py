#!/usr/bin/env python3
"""Runs the built program, $PROGRAM, on tables of a real size, and checks what it publishes."""
import collections
import csv
import os
import random
import subprocess

rng = random.Random(1)


def tree(top, part_counts):
    """Returns each code's parent, and the codes at the bottom."""
    parents, level = {top: ""}, [top]
    for low, high in part_counts:
        below = {f"{code}.{n}": code for code in level for n in range(rng.randint(low, high))}
        parents.update(below)
        level = list(below)
    return parents, level


def lineage(parents, code):
    return [code] + lineage(parents, parents[code]) if code else []


def write(name, header, rows):
    with open(name, "w", newline="") as file:
        csv.writer(file).writerows([header.split(","), *rows])


def read(name):
    with open(name, newline="") as file:
        return list(csv.DictReader(file))


def check(out, industries, regions, reports):
    """Each report is (company, industry, region, jobs), and pays 100 for each job."""
    write("industries.csv", "code,parent,name", [(*pair, "x") for pair in industries.items()])
    write("regions.csv", "code,parent,name", [(*pair, "x") for pair in regions.items()])
    write("reports.csv", "establishment,company,industry,region,jobs,wages",
          [(n, *report, 100 * report[3]) for n, report in enumerate(reports)])
    subprocess.run([os.environ["PROGRAM"], "reports.csv", "--industries", "industries.csv",
                    "--regions", "regions.csv", "--out", out], check=True, timeout=30)

    shares = collections.defaultdict(collections.Counter)
    for company, industry, region, jobs in reports:
        enclosing_regions = lineage(regions, region)
        for outer_industry in lineage(industries, industry):
            for outer_region in enclosing_regions:
                shares[outer_industry, outer_region][company] += jobs

    cells = {(row["industry"], row["region"]): row for row in read(f"{out}/public/cells.csv")}
    hidden = {place for place, row in cells.items() if row["status"] == "hidden"}
    assert cells.keys() == shares.keys()
    assert hidden == {(row["industry"], row["region"]) for row in read(f"{out}/private/blanks.csv")}

    for place in cells.keys() - hidden:
        amounts = [jobs for jobs in shares[place].values() if jobs > 0]
        total = sum(amounts)
        assert (cells[place]["jobs"], cells[place]["wages"]) == (f"{total}", f"{100 * total}.00")
        assert len(amounts) >= 3 and 100 * max(amounts) <= 80 * total, place

    by_industry = collections.Counter((industries[industry], region) for industry, region in hidden)
    by_region = collections.Counter((industry, regions[region]) for industry, region in hidden)
    for place in cells.keys() - hidden:
        assert by_industry[place] != 1 and by_region[place] != 1, place


def state():
    """About 2,000 industries in five levels, 80 counties, and companies with a few branches."""
    industries, trades = tree("i", [(20, 20), (2, 7), (1, 5), (1, 4), (1, 2)])
    regions, counties = tree("r", [(8, 8), (5, 15)])
    reports = []
    for company in range(200_000):
        trade = rng.choice(trades)
        for _ in range(int(rng.paretovariate(1.8))):
            reports.append((company, trade, rng.choice(counties), int(rng.lognormvariate(1.7, 1.3))))
    return industries, regions, reports


def giants():
    """Each industry has an employer so large that it takes 1,667 small regions to cover it."""
    industries, trades = tree("i", [(10, 10)])
    regions, towns = tree("r", [(3000, 3000)])
    reports = []
    for trade, home in zip(trades, reversed(towns)):
        reports.append((f"giant {trade}", trade, home, 100_000))
        reports += [(company, trade, town, 5) for town in towns if town != home for company in "abc"]
    return industries, regions, reports


check("state", *state())
check("giants", *giants())
