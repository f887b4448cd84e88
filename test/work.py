#!/usr/bin/env python3
"""Checks that the work on defaults and examples keeps in step with the size of the declarations.

It reads stet's count of the work, and not a clock, so a busy machine doesn't change the answer.
"""

import re
import subprocess
import sys

BULKS = [
    "required_fields", "optional_fields", "hidden_fields", "defaulted_fields", "inner_default",
    "cases", "case_fields", "tags",
]
SPREADS = ["one_list", "many_fields", "one_example", "many_examples"]
SMALL, LARGE = 500, 4000

# Sorting costs a little more than its share. Work that grew with the square would be 64 times.
MOST_GROWTH = 1.5 * LARGE / SMALL

kinds = [f":{bulk}, :{spread}" for bulk in BULKS for spread in SPREADS]
printed = subprocess.check_output(
    ["stet", "eval", "tests/work.tests", "--cost"],
    input="".join(f"is_published({kind}, each({SMALL}, {LARGE}))\n" for kind in kinds),
    text=True,
)


def work_at(size):
    counts = [int(count) for count in re.findall(rf"cost for {size}: (\d+) units", printed)]
    assert len(counts) == len(kinds) == printed.count("=> true (all 2 cases)"), printed
    return counts


too_steep = [
    f"{kind}: {large / small:.0f} times the work for {LARGE // SMALL} times the size"
    for kind, small, large in zip(kinds, work_at(SMALL), work_at(LARGE))
    if large > MOST_GROWTH * small
]

sys.exit("\n".join(too_steep) or None)
