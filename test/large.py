#!/usr/bin/env python3
"""Runs the built program, $PROGRAM, on tables of a real size, and checks what it publishes."""
import collections
import csv
import heapq
import itertools
import os
import random
import subprocess

rng = random.Random(1)
prime = 2**61 - 1  # This isn't the one that the program uses.


def tree(top, part_counts):
    """Returns each code's parent, and the codes at the bottom."""
    parents, level = {top: ""}, [top]
    for low, high in part_counts:
        below = {f"{code}.{n}": code for code in level for n in range(rng.randint(low, high))}
        parents.update(below)
        level = list(below)
    return parents, level


def lineage(parents, code):
    return [code] + lineage(parents, parents[code]) if code else []


def write(name, header, rows):
    with open(name, "w", newline="") as file:
        csv.writer(file).writerows([header.split(","), *rows])


def read(name):
    with open(name, newline="") as file:
        return list(csv.DictReader(file))


def enclosing(trees, place, axis):
    """The total that a place is a part of, by industry (0) or by region (1). At the top it's None."""
    parent = trees[axis][place[axis]]
    return place[:axis] + (parent,) + place[axis + 1:] if parent else None


def is_safe(by_company):
    amounts = [jobs for jobs in by_company.values() if jobs > 0]
    return len(amounts) >= 3 and 100 * max(amounts) <= 80 * sum(amounts)


def check_tables(out, trees, shares):
    """Checks every figure in the four files (rules 1, 5, 6 and 7), and returns the hidden cells."""
    blanks = {(row["industry"], row["region"]): row for row in read(f"{out}/private/blanks.csv")}

    def figure(place, measure):
        jobs = sum(shares.get(place, {}).values())
        return f"{jobs}" if measure == "jobs" else f"{100 * jobs}.00"

    cells = {(row["industry"], row["region"]): row for row in read(f"{out}/public/cells.csv")}
    assert cells.keys() == shares.keys() >= blanks.keys()
    for measure in ["jobs", "wages"]:
        table = {row["industry"]: row for row in read(f"{out}/public/{measure}.csv")}
        assert table.keys() == trees[0].keys()
        for place in itertools.product(*trees):
            expected = "" if place in blanks else figure(place, measure)
            assert table[place[0]][place[1]] == expected, place
            assert place not in cells or cells[place][measure] == expected, place
            assert place not in blanks or blanks[place][measure] == figure(place, measure), place

    for place, row in cells.items():
        assert row["status"] == ("hidden" if place in blanks else "published"), place
        reason = blanks[place]["reason"] if place in blanks else None
        assert (reason in ["too_few_employers", "dominant_employer"]) != is_safe(shares[place]), place
    return blanks.keys()


def check_remainders(shares, sums, hidden):
    """Rule 3: what's left of each published total is safe."""
    def left_over(place, axis):
        parts = sums.get((place, axis)) or sums.get((place, 1 - axis))
        if not parts:
            return [place]
        return [finest for part in parts if part in hidden for finest in left_over(part, axis)]

    for total, axis in sums:
        if total not in hidden:
            left = collections.Counter()
            for place in left_over(total, axis):
                left.update(shares[place])
            assert not left or is_safe(left), (total, axis)


def random_change(sums, unknown, seed):
    """Returns a way to change these cells that leaves every sum right, and how many were solved for."""
    equations = [{place: -1 if place == total else 1 for place in [total, *parts] if place in unknown}
                 for (total, _), parts in sums.items()]
    having = {place: set() for place in unknown}
    for at, equation in enumerate(equations):
        for place in equation:
            having[place].add(at)

    # The shortest equation is solved for its rarest cell, which is then taken out of all the others.
    left = [dict(equation) for equation in equations]
    queue, solved = sorted((len(terms), at) for at, terms in enumerate(left)), []
    while queue:
        length, at = heapq.heappop(queue)
        terms = left[at]
        if not terms or len(terms) != length:
            continue
        left[at] = None
        for place in terms:
            having[place].remove(at)
        chosen = min(terms, key=lambda place: len(having[place]))
        scale = pow(-terms.pop(chosen), -1, prime)
        terms = {place: factor * scale % prime for place, factor in terms.items()}
        solved.append((chosen, terms))
        for other in having.pop(chosen):
            times = left[other].pop(chosen)
            for place, factor in terms.items():
                left[other][place] = (left[other].get(place, 0) + times * factor) % prime
                having[place].add(other)
                if not left[other][place]:
                    del left[other][place]
                    having[place].remove(other)
            heapq.heappush(queue, (len(left[other]), other))

    change = dict(zip(unknown, random.Random(seed).sample(range(prime), len(unknown))))
    for chosen, terms in reversed(solved):
        change[chosen] = sum(factor * change[place] for place, factor in terms.items()) % prime
    for equation in equations:
        assert sum(factor * change[place] for place, factor in equation.items()) % prime == 0
    return change, len(solved)


def check_chains(sums, hidden, seed):
    """Rule 4: returns a way to change every blank at once that leaves every sum right."""
    change, _ = random_change(sums, hidden, seed)
    for place in hidden:
        assert change[place] != 0, place
    return change


def check_zeros(shares, sums, hidden):
    """Rule 4: each sensitive cell above 0 can still change when the blanks of 0 can't."""
    change, _ = random_change(sums, {place for place in hidden if any(shares[place].values())}, 5)
    for place, amount in change.items():
        assert amount != 0 or is_safe(shares[place]), place


def owner(by_company):
    companies = [company for company, jobs in by_company.items() if jobs > 0] or list(by_company)
    return companies[0] if len(companies) == 1 else None


def is_finest(sums, place):
    return (place, 0) not in sums and (place, 1) not in sums


def check_lone_employers(shares, sums, change, other_change):
    """Rule 8, for pairs of blanks. One gives the other away if they always change in step."""
    in_step = collections.defaultdict(list)
    for place in change:
        in_step[change[place] * pow(other_change[place], -1, prime) % prime].append(place)

    for places in in_step.values():
        for known, place in itertools.permutations(places, 2):
            company = owner(shares[known])
            if company is None or not is_finest(sums, known) or is_safe(shares[place]):
                continue
            if owner(shares[place]) == company:
                assert not is_finest(sums, place), (known, place)
            else:
                others = {other: jobs for other, jobs in shares[place].items() if other != company}
                assert is_safe(others), (known, place)


def check_company(shares, sums, hidden, company):
    """Rule 8 in full, for one company."""
    own = {place for place in hidden if is_finest(sums, place) and owner(shares[place]) == company}
    change, solved = random_change(sums, hidden - own, 4)
    assert solved == random_change(sums, hidden, 4)[1], "a combination of its cells is public"
    for place, amount in change.items():
        if amount == 0 and not is_safe(shares[place]) and owner(shares[place]) != company:
            assert is_safe({other: jobs for other, jobs in shares[place].items() if other != company}), place


def run(out, industries, regions, reports, *options, seconds=30):
    """Each report is (company, industry, region, jobs), and pays 100 for each job."""
    write("industries.csv", "code,parent,name", [(*pair, "x") for pair in industries.items()])
    write("regions.csv", "code,parent,name", [(*pair, "x") for pair in regions.items()])
    write("reports.csv", "establishment,company,industry,region,jobs,wages",
          [(n, *report, 100 * report[3]) for n, report in enumerate(reports)])
    subprocess.run([os.environ["PROGRAM"], "reports.csv", "--industries", "industries.csv",
                    "--regions", "regions.csv", "--out", out, *options], check=True, timeout=seconds)


def add_up(industries, regions, reports):
    """Returns each cell's jobs by company, and the parts of each total along each axis."""
    shares = collections.defaultdict(collections.Counter)
    for company, industry, region, jobs in reports:
        enclosing_regions = lineage(regions, region)
        for outer_industry in lineage(industries, industry):
            for outer_region in enclosing_regions:
                shares[outer_industry, outer_region][company] += jobs

    trees = (industries, regions)
    sums = collections.defaultdict(list)
    for place, axis in itertools.product(shares, [0, 1]):
        if total := enclosing(trees, place, axis):
            sums[total, axis].append(place)
    return shares, sums


def check_rules(out, trees, shares, sums):
    """Returns the jobs in each cover: a cell that's hidden, though it's safe by itself."""
    hidden = check_tables(out, trees, shares)
    for (total, axis), parts in sums.items():
        assert sum(place in hidden for place in [total, *parts]) != 1, (total, axis)
    check_remainders(shares, sums, hidden)
    check_zeros(shares, sums, hidden)
    check_lone_employers(shares, sums, check_chains(sums, hidden, 2), check_chains(sums, hidden, 3))
    return [sum(shares[place].values()) for place in hidden if is_safe(shares[place])]


def check(out, industries, regions, reports):
    run(out, industries, regions, reports)
    return check_rules(out, (industries, regions), *add_up(industries, regions, reports))


def state():
    """About 2,000 industries in five levels, 80 counties, and companies with a few branches."""
    industries, trades = tree("i", [(20, 20), (2, 7), (1, 5), (1, 4), (1, 2)])
    regions, counties = tree("r", [(8, 8), (5, 15)])
    reports = []
    for company in range(200_000):
        trade = rng.choice(trades)
        for _ in range(int(rng.paretovariate(1.8))):
            reports.append((company, trade, rng.choice(counties), int(rng.lognormvariate(1.7, 1.3))))
    return industries, regions, reports


def giants():
    """Each industry has an employer so large that it takes 1,667 small regions to cover it."""
    industries, trades = tree("i", [(10, 10)])
    regions, towns = tree("r", [(3000, 3000)])
    reports = []
    for trade, home in zip(trades, reversed(towns)):
        reports.append((f"giant {trade}", trade, home, 100_000))
        reports += [(company, trade, town, 5) for town in towns if town != home for company in "abc"]
    return industries, regions, reports


def ring():
    """One circuit runs through 1,000 lone employers, so at first each can work out all the rest."""
    industries, trades = tree("i", [(1000, 1000)])
    regions, towns = tree("r", [(1000, 1000)])
    reports = []
    for trade, home, neighbor in zip(trades, towns, towns[1:] + towns[:1]):
        reports.append((f"lone {trade}", trade, home, 10))
        reports += [(company, trade, neighbor, 5) for company in "abc"]
    return industries, regions, reports


if __name__ == "__main__":
    # This is within 5% of what it takes today: 25,145 of the 135,909 safe cells, with 1,630,108 jobs.
    covers = check("state", *state())
    assert len(covers) <= 26_400 and sum(covers) <= 1_640_000, (len(covers), sum(covers))

    assert check("giants", *giants()) == [15] * 10 * 1667

    # Each lone employer needs the other cell in its industry hidden, and the industry's total too.
    assert sorted(check("ring", *ring())) == [15] * 1000 + [25] * 1000
