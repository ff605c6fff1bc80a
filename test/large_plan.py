#!/usr/bin/env python3
# Each of these plans has 50,000 pieces, and takes at most ten seconds. slow/ has four harder cases.
import random

from timed_plan import check_plan

random.seed(1)

# Every piece has its own label and its own board, so each is tried on all the boards before it.
check_plan([(0, 1200 - i % 9000 / 16, i // 9000 * 5) for i in range(50_000)], range(1, 101))

# Every lumber has the most pieces that get the least possible.
check_plan([
    (lumber, sixteenths / 16, miter)
    for lumber in range(1_250)
    for sixteenths, miter in zip(random.sample(range(16 * 16, 60 * 16), 4), [0, 0, 30, 45])
    for _ in range(10)
], [8, 10, 12, 16, 20])

# So does every width of a single lumber, which is 4 15/16" thick and 84" wide.
check_plan([
    (64 * 624 + 63, sixteenths / 16, miter, 84 - narrower / 16)
    for narrower in range(1_250)
    for sixteenths, miter in zip(random.sample(range(85 * 16, 120 * 16), 4), [0, 0, 30, 45])
    for _ in range(10)
], [8, 10, 12, 16, 20])
