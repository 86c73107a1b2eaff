"""Made-up surveys of a real size. Each is the same on every call, whatever was drawn before it."""
import collections
import random

# The first two give each code's parent. A report is (company, industry, region, jobs).
Survey = collections.namedtuple("Survey", "industries regions reports")

# Two ways to nest 3,000 counties, as the number of parts at each level.
forty_states, five_levels = [40, 75], [4, 2, 5, 5, 15]

# What the covers of state() take today, with no options. It has 135,909 safe cells.
state_cover_count, state_cover_jobs = 25_145, 1_630_108


def tree(top, levels, count_parts=lambda count: count):
    """Returns each code's parent, and the codes at the bottom. A code has count_parts(level) parts."""
    parents, codes = {top: ""}, [top]
    for level in levels:
        below = {f"{code}.{n}": code for code in codes for n in range(count_parts(level))}
        parents.update(below)
        codes = list(below)
    return parents, codes


def uneven_tree(top, levels, rng):
    """Each level gives the fewest and the most parts that a code may have."""
    return tree(top, levels, lambda limits: rng.randint(*limits))


def state():
    """About 2,000 industries in five levels, 80 counties, and companies with a few branches."""
    rng = random.Random(1)
    industries, trades = uneven_tree("i", [(20, 20), (2, 7), (1, 5), (1, 4), (1, 2)], rng)
    regions, counties = uneven_tree("r", [(8, 8), (5, 15)], rng)
    reports = []
    for company in range(200_000):
        trade = rng.choice(trades)
        for _ in range(int(rng.paretovariate(1.8))):
            reports.append((company, trade, rng.choice(counties), int(rng.lognormvariate(1.7, 1.3))))
    return Survey(industries, regions, reports)


def giants():
    """Each industry has an employer so large that it takes 1,667 small regions to cover it."""
    industries, trades = tree("i", [10])
    regions, towns = tree("r", [3000])
    reports = []
    for trade, home in zip(trades, reversed(towns)):
        reports.append((f"giant {trade}", trade, home, 100_000))
        reports += [(company, trade, town, 5) for town in towns if town != home for company in "abc"]
    return Survey(industries, regions, reports)


def ring():
    """One circuit runs through 1,000 lone employers, so at first each can work out all the rest."""
    industries, trades = tree("i", [1000])
    regions, towns = tree("r", [1000])
    reports = []
    for trade, home, neighbor in zip(trades, towns, towns[1:] + towns[:1]):
        reports.append((f"lone {trade}", trade, home, 10))
        reports += [(company, trade, neighbor, 5) for company in "abc"]
    return Survey(industries, regions, reports)


def long_list(other_jobs):
    """A giant needs more room than its first cover gives. Nearby, one total has 60,000 parts."""
    trades = [f"small.{n}" for n in range(60_000)]
    industries = {"i": "", "giant": "i", "cover": "i", "other": "i", "small": "i"}
    industries.update({trade: "small" for trade in trades})
    reports = [("giant", "giant", "r", 1_000_000)]
    for trade, jobs in [("cover", 90_000), ("other", other_jobs), *[(trade, 1) for trade in trades]]:
        reports += [(company, trade, "r", jobs) for company in "abc"]
    return Survey(industries, {"r": ""}, reports)


def sample(count, part_counts, company=lambda n: n):
    """The reports are spread evenly over 960 industries in five levels, and these regions."""
    (industries, trades), (regions, towns) = tree("i", [20, 4, 3, 2, 2]), tree("r", part_counts)
    rng, reports = random.Random(1), []
    for n in range(count):
        jobs = rng.randint(1, 50)
        reports.append((company(n), rng.choice(trades), rng.choice(towns), jobs))
    return Survey(industries, regions, reports)


def post_offices(part_counts, trade=0):
    """One company is alone in one of ten industries, in every town. Each has ten other employers."""
    (industries, trades), (regions, towns) = tree("i", [10]), tree("r", part_counts)
    post = trades.pop(trade)
    rng, reports = random.Random(1), []
    for n in range(11 * len(towns)):
        company, industry = (n, rng.choice(trades)) if n % 11 else ("post", post)
        reports.append((company, industry, towns[n // 11], rng.randint(1, 50)))
    return Survey(industries, regions, reports)
