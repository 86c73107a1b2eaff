#!/usr/bin/env python3
"""Runs the built program, $PROGRAM, on surveys where nearly every cell is a blank."""
import random
import resource

from large import add_up, check_company, check_rules, read, run, tree

states, five_levels = [40, 75], [4, 2, 5, 5, 15]


def even_tree(top, part_counts):
    return tree(top, [(count, count) for count in part_counts])


def sample(count, part_counts, company=lambda n: n):
    """The reports are spread evenly over 960 industries in five levels, and these regions."""
    (industries, trades), (regions, towns) = even_tree("i", [20, 4, 3, 2, 2]), even_tree("r", part_counts)
    rng, reports = random.Random(1), []
    for n in range(count):
        jobs = rng.randint(1, 50)
        reports.append((company(n), rng.choice(trades), rng.choice(towns), jobs))
    return industries, regions, reports


def post_offices(part_counts, trade=0):
    """One company is alone in one of ten industries, in every town. Each has ten other employers."""
    (industries, trades), (regions, towns) = even_tree("i", [10]), even_tree("r", part_counts)
    post = trades.pop(trade)
    rng, reports = random.Random(1), []
    for n in range(11 * len(towns)):
        company, industry = (n, rng.choice(trades)) if n % 11 else ("post", post)
        reports.append((company, industry, towns[n // 11], rng.randint(1, 50)))
    return industries, regions, reports


def jobs_in_covers(out, survey):
    """Each of these takes under 10 seconds by itself. The limit allows for a busy machine."""
    run(out, *survey, seconds=60)
    return sum(int(row["jobs"]) for row in read(f"{out}/private/blanks.csv")
               if row["reason"] not in ["too_few_employers", "dominant_employer"])


def check_memory():
    megabytes = resource.getrusage(resource.RUSAGE_CHILDREN).ru_maxrss // 1024
    assert megabytes <= 600, megabytes


def check_all_rules(out, survey, company):
    shares, sums = add_up(*survey)
    check_rules(out, survey[:2], shares, sums)
    hidden = {(row["industry"], row["region"]) for row in read(f"{out}/private/blanks.csv")}
    check_company(shares, sums, hidden, company)


if __name__ == "__main__":
    # Each figure is what the covers take today.
    for at, (survey, today) in enumerate([
        (lambda: post_offices([10_000]), 280_739),
        (lambda: post_offices([30_000]), 842_224),
        (lambda: sample(10_000, states), 176_642),
        (lambda: sample(3_000, five_levels), 285_061),
        (lambda: sample(10_000, five_levels), 1_017_651),
        (lambda: sample(30_000, five_levels), 2_166_342),
    ]):
        jobs = jobs_in_covers(f"out{at}", survey())
        check_memory()
        assert jobs <= 1.05 * today, (at, jobs)

    # Speed mustn't cost a rule. slow/shapes.py tries many more shapes.
    check_all_rules("out0", post_offices([10_000]), "post")
    branches = sample(3_000, five_levels, lambda n: n % 40)
    jobs_in_covers("branches", branches)
    check_all_rules("branches", branches, 0)
