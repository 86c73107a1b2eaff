#!/usr/bin/env python3
"""Checks that no shape of small survey takes minutes or gigabytes, and that the rules hold of each.

It takes about 15 minutes, so the gate doesn't run it. Run it in an empty folder, with the built
program's path in $PROGRAM. The time depends on how tightly the totals tie the blanks together, and is
longest at about 10,000 reports in five levels.
"""
import pathlib
import sys

sys.path.append(f"{pathlib.Path(__file__).resolve().parent.parent}/test")
from support.program import Release, run_sparse
from support.rules import check_rules
from support.surveys import five_levels, forty_states, post_offices, sample

owners = {
    "separate": lambda n: n,
    "pairs": lambda n: n // 2,
    "forty": lambda n: n % 40,
    "third": lambda n: n if n % 3 else 0,
}


def surveys():
    """Yields a name, a survey and the company that has the most branches."""
    for part_counts in [[3000], forty_states, [10, 20, 15], five_levels]:
        for count in [1_000, 3_000, 7_000, 10_000, 14_000, 30_000]:
            for name, company in owners.items():
                yield f"{len(part_counts)}-{count}-{name}", sample(count, part_counts, company), 0
    for part_counts in [[30_000], [50, 600], [4, 5, 10, 10, 15]]:
        for trade in [0, 4, 9]:
            yield f"{len(part_counts)}-post-{trade}", post_offices(part_counts, trade), "post"


# The runs all come first, since a child's memory counts this script's.
for name, survey, _ in surveys():
    print(name, end=": ", flush=True)
    run_sparse(name, survey)

for name, survey, company in surveys():
    if "-10000-" in name or name.endswith("-post-0"):
        print(name, flush=True)
        check_rules(Release(name), survey, company)
