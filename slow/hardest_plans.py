#!/usr/bin/env python3
# The four slowest plans that are known. Even on four cores they can take over ten seconds, which is
# this script's limit for each, so the gate doesn't run them. Run this in an empty folder, with the
# built program's path in $PROGRAM.
import pathlib
import random
import sys

sys.path.insert(0, str(pathlib.Path(__file__).resolve().parent.parent / "test"))
from timed_plan import check_plan, size_of

random.seed(1)

# With every length on sale and a wide trim, almost any choice of pieces is a board worth trying.
# A ripped piece is also slower to recognize, as it's first tried against the whole list at full width.
for labels, count, longest in [(4, 10, 28), (12, 1, 90)]:
    for ripped_off in [0, 1 / 16]:
        check_plan([
            (lumber, sixteenths / 16, 0, size_of(lumber)[1] - ripped_off)
            for lumber in range(50_000 // (labels * count))
            for sixteenths in random.sample(range(16 * 16, longest * 16), labels)
            for _ in range(count)
        ], range(1, 101), trim=12)
