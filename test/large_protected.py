#!/usr/bin/env python3
"""Runs the built program, $PROGRAM, with --protection at a real size, and checks its ranges too."""
import math

from support import surveys
from support.program import place_of, run
from support.rules import check_rules, is_safe


def check_ranges(release, shares, sums, protection):
    """Rules 9 and 10. Each job pays the same, so the wages' ranges follow from the jobs'."""
    blanks = list(release.blanks)
    hidden = set(blanks)
    jobs = {place: sum(by_company.values()) for place, by_company in shares.items()}
    low = {place: 0 if place in hidden else jobs[place] for place in jobs}
    high = {place: math.inf if place in hidden else jobs[place] for place in jobs}
    changed = hidden
    while changed:
        last, changed = changed, set()

        def narrow(place, at_least, at_most):
            if at_least > low[place] or at_most < high[place]:
                low[place], high[place] = max(low[place], at_least), min(high[place], at_most)
                changed.add(place)

        for (total, _), parts in sums.items():
            if total not in last and last.isdisjoint(parts):
                continue
            lows = sum(low[part] for part in parts)
            highs = sum(high[part] for part in parts if high[part] < math.inf)
            without_high = {part for part in parts if high[part] == math.inf}
            narrow(total, lows, math.inf if without_high else highs)
            for part in parts:
                if part in without_high:
                    others = highs if len(without_high) == 1 else math.inf
                else:
                    others = math.inf if without_high else highs - high[part]
                narrow(part, low[total] - others, high[total] - (lows - low[part]))

    rows = release.rows("private/ranges.csv")
    assert [place_of(row) for row in rows] == blanks
    for row, place in zip(rows, blanks):
        assert low[place] <= jobs[place] <= high[place], place
        room = min(jobs[place] - low[place], high[place] - jobs[place])
        margin = 100 * room // jobs[place] if jobs[place] else 100
        assert margin >= protection or is_safe(shares[place]), place
        amounts = [low[place], jobs[place], high[place]]
        assert list(row.values())[2:] == [
            "no" if is_safe(shares[place]) else "yes",
            *["" if amount == math.inf else f"{amount}" for amount in amounts],
            *["" if amount == math.inf else f"{100 * amount}.00" for amount in amounts],
            f"{margin}",
        ], place


def check(out, survey, protection):
    release = run(out, survey, "--protection", f"{protection}")
    shares, sums = check_rules(release, survey)
    check_ranges(release, shares, sums, protection)
    return release


# Each limit is within 5% of what the option adds today: 2,612 covers, with 219,835 jobs.
state = surveys.state()
protected = check("protected", state, protection=15)
covers = protected.jobs_by_cover()
assert len(covers) <= surveys.state_cover_count + 2_700, len(covers)
assert sum(covers) <= surveys.state_cover_jobs + 229_000, sum(covers)

plain = run("plain", state)
assert plain.lines("private/blanks.csv") <= protected.lines("private/blanks.csv")

# The giant needs 130,000 jobs more: from one cell if that's the smaller, or else from the long list.
beside = check("beside", surveys.long_list(50_000), protection=40)
assert sorted(beside.jobs_by_cover()) == [150_000, 270_000]
within = check("within", surveys.long_list(70_000), protection=40)
assert sorted(within.jobs_by_cover()) == [3] * 43_334 + [180_000, 270_000]
