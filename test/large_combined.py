#!/usr/bin/env python3
"""Runs the built program, $PROGRAM, with --combined at a real size, and checks rule 11."""
from support import surveys
from support.program import place_of, run
from support.rules import add_up


def check(out, survey, *options):
    plain = run(f"{out}-plain", survey, *options)
    release = run(out, survey, *options, "--combined")
    others = release.files()
    del others["public/combined.csv"]
    assert others == plain.files()

    shares, sums = add_up(survey)
    is_hidden = {place_of(row): row["status"] == "hidden" for row in release.rows("public/cells.csv")}
    expected = []
    for total in is_hidden:
        for axis, name in enumerate(["industry", "region"]):
            parts = [part for part in sums[total, axis] if is_hidden[part]]
            if parts and not is_hidden[total]:
                jobs = sum(sum(shares[part].values()) for part in parts)
                expected.append([*total, name, f"{len(parts)}", f"{jobs}", f"{100 * jobs}.00"])
    assert expected and [list(row.values()) for row in release.rows("public/combined.csv")] == expected


check("state", surveys.state(), "--protection", "15")

# Here a total has more than a thousand hidden parts.
check("giants", surveys.giants())
