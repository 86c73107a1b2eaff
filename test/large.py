#!/usr/bin/env python3
"""Runs the built program, $PROGRAM, on tables of a real size, and checks what it publishes."""
from support import surveys
from support.program import run
from support.rules import check_rules


def check(out, survey):
    """Returns the jobs in each cover."""
    release = run(out, survey)
    check_rules(release, survey)
    return release.jobs_by_cover()


# Each limit is within 5% of what it takes today.
covers = check("state", surveys.state())
assert len(covers) <= surveys.state_cover_count + 1_250, len(covers)
assert sum(covers) <= surveys.state_cover_jobs + 9_800, sum(covers)

assert check("giants", surveys.giants()) == [15] * 10 * 1667

# Each lone employer needs the other cell in its industry hidden, and the industry's total too.
assert sorted(check("ring", surveys.ring())) == [15] * 1000 + [25] * 1000
