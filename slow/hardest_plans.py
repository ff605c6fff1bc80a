#!/usr/bin/env python3
# The slowest plans that are known. They need four idle cores to stay well within ten seconds, so the
# gate doesn't run them. Run this in an empty folder, with the built program's path in $PROGRAM.
import pathlib
import random
import sys

sys.path.insert(0, str(pathlib.Path(__file__).resolve().parent.parent / "test"))
from timed_plan import check_plan

random.seed(1)

# With every length on sale and a wide trim, almost any choice of pieces is a board worth trying.
for labels, count, longest in [(4, 10, 28), (12, 1, 90)]:
    check_plan([
        (lumber, sixteenths / 16, 0)
        for lumber in range(50_000 // (labels * count))
        for sixteenths in random.sample(range(16 * 16, longest * 16), labels)
        for _ in range(count)
    ], range(1, 101), trim=12)
