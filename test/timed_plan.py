# Plans a large model with the built program, $PROGRAM, and checks what it prints.
import collections
import fractions
import math
import os
import re
import subprocess
import time

from model_file import add_board, save


def size_of(lumber):
    return 1 + lumber % 64 / 16, 6 + lumber // 64 / 8


def inches(text):
    return sum(fractions.Fraction(word) for word in text.rstrip('"').split())


def rows_of(section):
    return [re.split("  +", line) for line in section.splitlines()[1:]]


def check_plan(pieces, lengths, trim=0):
    """Each piece is a lumber's number, a length, a miter and any rip. They all have to fit a length."""
    for lumber, length, miter, *rip in pieces:
        thickness, width = size_of(lumber)
        add_board(thickness, rip[0] if rip else width, length, miter=miter)
    save("plan.model")
    with open("plan.csv", "w") as file:
        print("name,thickness,width,lengths", file=file)
        for lumber in sorted({piece[0] for piece in pieces}):
            print(f"no{lumber}", *size_of(lumber), " ".join(map(str, lengths)), sep=",", file=file)

    start = time.monotonic()
    command = [os.environ["PROGRAM"], "cut", "--plan", f"--trim={trim}", "plan.model", "plan.csv"]
    output = subprocess.run(command, check=True, stdout=subprocess.PIPE, timeout=10).stdout.decode()
    sections = output.split("\n\n")
    print(f"{sections[-1].strip()}, in {time.monotonic() - start:.1f} s")

    wanted, listed = {}, {}
    for label, count, lumber, length, left, right, _ in rows_of(sections[0]):
        miter = max(map(float, re.findall(r"[\d.]+", f"0 {left} {right}")))
        gap = fractions.Fraction(math.ceil(8 / math.cos(math.radians(miter))), 64)
        wanted[label], listed[label] = int(count), (lumber, inches(length), gap)

    got, bought = collections.Counter(), collections.Counter()
    for lumber, boards, length, _, sawn in rows_of(sections[-2]):
        labels = [label for count, label in map(str.split, sawn.split(", ")) for _ in range(int(count))]
        lumbers, sizes, gaps = zip(*(listed[label] for label in labels))
        feet = int(length.rstrip("'"))
        assert set(lumbers) == {lumber} and feet in lengths, (lumber, length, sawn)
        assert sum(sizes) + 2 * trim + (len(labels) - 1) * max(gaps) <= 12 * feet, (length, sawn)
        got.update(labels * int(boards))
        bought[lumber.split(" ripped to ")[0], length] += int(boards)

    assert got == wanted
    assert [(lumber, str(count), length) for (lumber, length), count in bought.items()] == [
        tuple(row) for row in rows_of(sections[-3])
    ]
    totals = f"{len(pieces):,} pieces from {sum(bought.values()):,} boards, 0 left out, 0 unrecognized"
    assert sections[-1] == f"Plan: {totals}\n", sections[-1]
