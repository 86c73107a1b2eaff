#!/usr/bin/env python3
"""Runs the built program, $PROGRAM, with --protection at a real size, and checks its ranges too."""
import math

from large import add_up, check_rules, is_safe, read, run, state


def check_ranges(out, shares, sums, protection):
    """Rules 9 and 10. Each job pays the same, so the wages' ranges follow from the jobs'."""
    blanks = [(row["industry"], row["region"]) for row in read(f"{out}/private/blanks.csv")]
    hidden = set(blanks)
    jobs = {place: sum(by_company.values()) for place, by_company in shares.items()}
    low = {place: 0 if place in hidden else jobs[place] for place in jobs}
    high = {place: math.inf if place in hidden else jobs[place] for place in jobs}
    lines = [(total, parts) for (total, _), parts in sums.items()]
    changed = hidden
    while changed:
        last, changed = changed, set()

        def narrow(place, at_least, at_most):
            if at_least > low[place] or at_most < high[place]:
                low[place], high[place] = max(low[place], at_least), min(high[place], at_most)
                changed.add(place)

        for total, parts in lines:
            if total not in last and last.isdisjoint(parts):
                continue
            lows = sum(low[part] for part in parts)
            highs = sum(high[part] for part in parts if high[part] < math.inf)
            without_high = {part for part in parts if high[part] == math.inf}
            narrow(total, lows, math.inf if without_high else highs)
            for part in parts:
                if part in without_high:
                    others = highs if len(without_high) == 1 else math.inf
                else:
                    others = math.inf if without_high else highs - high[part]
                narrow(part, low[total] - others, high[total] - (lows - low[part]))

    rows = read(f"{out}/private/ranges.csv")
    assert [(row["industry"], row["region"]) for row in rows] == blanks
    for row, place in zip(rows, blanks):
        assert low[place] <= jobs[place] <= high[place], place
        room = min(jobs[place] - low[place], high[place] - jobs[place])
        margin = 100 * room // jobs[place] if jobs[place] else 100
        assert margin >= protection or is_safe(shares[place]), place
        amounts = [low[place], jobs[place], high[place]]
        assert list(row.values())[2:] == [
            "no" if is_safe(shares[place]) else "yes",
            *["" if amount == math.inf else f"{amount}" for amount in amounts],
            *["" if amount == math.inf else f"{100 * amount}.00" for amount in amounts],
            f"{margin}",
        ], place


def check(out, industries, regions, reports, protection):
    """Returns the jobs in each cover."""
    run(out, industries, regions, reports, "--protection", f"{protection}")
    shares, sums = add_up(industries, regions, reports)
    check_ranges(out, shares, sums, protection)
    return check_rules(out, (industries, regions), shares, sums)


def long_list(other_jobs):
    """A giant needs more room than its first cover gives. Nearby, one total has 60,000 parts."""
    trades = [f"small.{n}" for n in range(60_000)]
    industries = {"i": "", "giant": "i", "cover": "i", "other": "i", "small": "i"}
    industries.update({trade: "small" for trade in trades})
    reports = [("giant", "giant", "r", 1_000_000)]
    for trade, jobs in [("cover", 90_000), ("other", other_jobs), *[(trade, 1) for trade in trades]]:
        reports += [(company, trade, "r", jobs) for company in "abc"]
    return industries, {"r": ""}, reports


# This is within 5% of what the option adds today: 2,612 covers, with 219,835 jobs.
survey = state()
covers = check("protected", *survey, protection=15)
assert len(covers) <= 25_145 + 2_700 and sum(covers) <= 1_630_108 + 229_000, (len(covers), sum(covers))

run("plain", *survey)
with open("plain/private/blanks.csv") as plain, open("protected/private/blanks.csv") as protected:
    assert set(plain) <= set(protected)

# The giant needs 130,000 jobs more: from one cell if that's the smaller, or else from the long list.
assert sorted(check("beside", *long_list(50_000), protection=40)) == [150_000, 270_000]
assert sorted(check("within", *long_list(70_000), protection=40)) == [3] * 43_334 + [180_000, 270_000]
