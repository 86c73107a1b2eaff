#!/usr/bin/env python3
"""Runs the built program, $PROGRAM, on surveys where nearly every cell is a blank."""
from support.program import Release, run_sparse
from support.rules import check_rules
from support.surveys import five_levels, forty_states, post_offices, sample

# Each figure is the jobs that the covers take today.
for name, draw, today in [
    ("post-10000", lambda: post_offices([10_000]), 280_739),
    ("post-30000", lambda: post_offices([30_000]), 842_224),
    ("states-10000", lambda: sample(10_000, forty_states), 176_642),
    ("nested-3000", lambda: sample(3_000, five_levels), 285_061),
    ("nested-10000", lambda: sample(10_000, five_levels), 1_017_651),
    ("nested-30000", lambda: sample(30_000, five_levels), 2_166_342),
]:
    jobs = sum(run_sparse(name, draw()).jobs_by_cover())
    assert jobs <= 1.05 * today, (name, jobs)

# Speed mustn't cost a rule. slow/shapes.py tries many more shapes.
branches = sample(3_000, five_levels, lambda n: n % 40)
check_rules(run_sparse("branches", branches), branches, company=0)
check_rules(Release("post-10000"), post_offices([10_000]), company="post")
