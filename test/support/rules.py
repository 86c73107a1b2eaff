"""Checks a release against the rules in NOTES.md, from the survey's own figures."""
import collections
import heapq
import itertools
import random

from .program import is_marked_sensitive, place_of

prime = 2**61 - 1  # This isn't the one that the program uses.


def lineage(parents, code):
    return [code] + lineage(parents, parents[code]) if code else []


def enclosing(trees, place, axis):
    """The total that a place is a part of, by industry (0) or by region (1). At the top it's None."""
    parent = trees[axis][place[axis]]
    return place[:axis] + (parent,) + place[axis + 1:] if parent else None


def add_up(survey):
    """Returns each cell's jobs by company, and the parts of each total along each axis."""
    industries, regions, reports = survey
    shares = collections.defaultdict(collections.Counter)
    for company, industry, region, jobs in reports:
        enclosing_regions = lineage(regions, region)
        for outer_industry in lineage(industries, industry):
            for outer_region in enclosing_regions:
                shares[outer_industry, outer_region][company] += jobs

    trees = (industries, regions)
    sums = collections.defaultdict(list)
    for place, axis in itertools.product(shares, [0, 1]):
        if total := enclosing(trees, place, axis):
            sums[total, axis].append(place)
    return shares, sums


def is_safe(by_company):
    amounts = [jobs for jobs in by_company.values() if jobs > 0]
    return len(amounts) >= 3 and 100 * max(amounts) <= 80 * sum(amounts)


def check_tables(release, survey, shares):
    """Rules 1, 2, 5, 6 and 7: checks every figure in the four files, and which cells are sensitive."""
    blanks = release.blanks

    def figure(place, measure):
        jobs = sum(shares.get(place, {}).values())
        return f"{jobs}" if measure == "jobs" else f"{100 * jobs}.00"

    cells = {place_of(row): row for row in release.rows("public/cells.csv")}
    assert cells.keys() == shares.keys() >= blanks.keys()
    for measure in ["jobs", "wages"]:
        table = {row["industry"]: row for row in release.rows(f"public/{measure}.csv")}
        assert table.keys() == survey.industries.keys()
        for place in itertools.product(survey.industries, survey.regions):
            expected = "" if place in blanks else figure(place, measure)
            assert table[place[0]][place[1]] == expected, place
            assert place not in cells or cells[place][measure] == expected, place
            assert place not in blanks or blanks[place][measure] == figure(place, measure), place

    for place, row in cells.items():
        assert row["status"] == ("hidden" if place in blanks else "published"), place
        assert (place in blanks and is_marked_sensitive(blanks[place])) != is_safe(shares[place]), place


def check_remainders(shares, sums, hidden):
    """Rule 3: what's left of each published total is safe."""
    def left_of(place, axis):
        parts = sums.get((place, axis)) or sums.get((place, 1 - axis))
        if not parts:
            return [place]
        return [finest for part in parts if part in hidden for finest in left_of(part, axis)]

    for total, axis in sums:
        if total not in hidden:
            left = collections.Counter()
            for place in left_of(total, axis):
                left.update(shares[place])
            assert not left or is_safe(left), (total, axis)


def random_change(sums, unknown, seed):
    """Returns a way to change these cells that leaves every sum right, and how many were solved for."""
    equations = [{place: -1 if place == total else 1 for place in [total, *parts] if place in unknown}
                 for (total, _), parts in sums.items()]
    having = {place: set() for place in unknown}
    for at, equation in enumerate(equations):
        for place in equation:
            having[place].add(at)

    # The shortest equation is solved for its rarest cell, which is then taken out of all the others.
    left = [dict(equation) for equation in equations]
    queue, solved = sorted((len(terms), at) for at, terms in enumerate(left)), []
    while queue:
        length, at = heapq.heappop(queue)
        terms = left[at]
        if not terms or len(terms) != length:
            continue
        left[at] = None
        for place in terms:
            having[place].remove(at)
        chosen = min(terms, key=lambda place: len(having[place]))
        scale = pow(-terms.pop(chosen), -1, prime)
        terms = {place: factor * scale % prime for place, factor in terms.items()}
        solved.append((chosen, terms))
        for other in having.pop(chosen):
            times = left[other].pop(chosen)
            for place, factor in terms.items():
                left[other][place] = (left[other].get(place, 0) + times * factor) % prime
                having[place].add(other)
                if not left[other][place]:
                    del left[other][place]
                    having[place].remove(other)
            heapq.heappush(queue, (len(left[other]), other))

    change = dict(zip(unknown, random.Random(seed).sample(range(prime), len(unknown))))
    for chosen, terms in reversed(solved):
        change[chosen] = sum(factor * change[place] for place, factor in terms.items()) % prime
    for equation in equations:
        assert sum(factor * change[place] for place, factor in equation.items()) % prime == 0
    return change, len(solved)


def check_chains(sums, hidden, seed):
    """Rule 4: returns a way to change every blank at once that leaves every sum right."""
    change, _ = random_change(sums, hidden, seed)
    for place in hidden:
        assert change[place] != 0, place
    return change


def check_zeros(shares, sums, hidden):
    """Rule 4: each sensitive cell above 0 can still change when the blanks of 0 can't."""
    change, _ = random_change(sums, {place for place in hidden if any(shares[place].values())}, 5)
    for place, amount in change.items():
        assert amount != 0 or is_safe(shares[place]), place


def owner(by_company):
    companies = [company for company, jobs in by_company.items() if jobs > 0] or list(by_company)
    return companies[0] if len(companies) == 1 else None


def is_finest(sums, place):
    return (place, 0) not in sums and (place, 1) not in sums


def check_lone_employers(shares, sums, change, other_change):
    """Rule 8, for pairs of blanks. One gives the other away if they always change in step."""
    in_step = collections.defaultdict(list)
    for place in change:
        in_step[change[place] * pow(other_change[place], -1, prime) % prime].append(place)

    for places in in_step.values():
        for known, place in itertools.permutations(places, 2):
            company = owner(shares[known])
            if company is None or not is_finest(sums, known) or is_safe(shares[place]):
                continue
            if owner(shares[place]) == company:
                assert not is_finest(sums, place), (known, place)
            else:
                others = {other: jobs for other, jobs in shares[place].items() if other != company}
                assert is_safe(others), (known, place)


def check_company(shares, sums, hidden, company):
    """Rule 8 in full, for one company."""
    own = {place for place in hidden if is_finest(sums, place) and owner(shares[place]) == company}
    change, solved = random_change(sums, hidden - own, 4)
    assert solved == random_change(sums, hidden, 4)[1], "a combination of its cells is public"
    for place, amount in change.items():
        if amount == 0 and not is_safe(shares[place]) and owner(shares[place]) != company:
            assert is_safe({other: jobs for other, jobs in shares[place].items() if other != company}), place


def check_rules(release, survey, company=None):
    """Rules 1 to 7, and rule 8 for pairs of blanks and for the company, if one is given.

    Returns what add_up does, which is slow to work out again.
    """
    shares, sums = add_up(survey)
    check_tables(release, survey, shares)
    hidden = release.blanks.keys()
    for (total, axis), parts in sums.items():
        assert sum(place in hidden for place in [total, *parts]) != 1, (total, axis)
    check_remainders(shares, sums, hidden)
    check_zeros(shares, sums, hidden)
    check_lone_employers(shares, sums, check_chains(sums, hidden, 2), check_chains(sums, hidden, 3))
    if company is not None:
        check_company(shares, sums, hidden, company)
    return shares, sums
