#!/usr/bin/env python3
"""Runs the built program, $PROGRAM, with --combined at a real size, and checks rule 11."""
import pathlib

from large import add_up, giants, read, run, state


def files(out):
    return {f"{path.relative_to(out)}": path.read_bytes() for path in pathlib.Path(out).glob("*/*")}


def check(out, survey, *options):
    run(f"{out}-plain", *survey, *options)
    run(out, *survey, *options, "--combined")
    others = files(out)
    del others["public/combined.csv"]
    assert others == files(f"{out}-plain")

    shares, sums = add_up(*survey)
    is_hidden = {(row["industry"], row["region"]): row["status"] == "hidden"
                 for row in read(f"{out}/public/cells.csv")}
    expected = []
    for total in is_hidden:
        for axis, name in enumerate(["industry", "region"]):
            parts = [part for part in sums[total, axis] if is_hidden[part]]
            if parts and not is_hidden[total]:
                jobs = sum(sum(shares[part].values()) for part in parts)
                expected.append([*total, name, f"{len(parts)}", f"{jobs}", f"{100 * jobs}.00"])
    assert expected and [list(row.values()) for row in read(f"{out}/public/combined.csv")] == expected


check("state", state(), "--protection", "15")

# Here a total has more than a thousand hidden parts.
check("giants", giants())
