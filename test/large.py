#!/usr/bin/env python3
# Runs the built program, $PROGRAM, on a large model. The model is written from FORMAT.md alone, so
# this also checks that another program can write what cutlist reads, and read the labels back.
import os
import random
import subprocess

from model_file import add_board, save

BOARDS = 50_000
LENGTHS = 2_000
SLICES = 20_000

random.seed(1)
for i in range(BOARDS):
    add_board(1.5, 5.5, 200 - i % LENGTHS / 16)
add_board(1.5, 5.5, 200, SLICES)

geometry = save("large.model")
with open("lumber.csv", "w") as file:
    file.write("name,thickness,width\n2x6,1.5,5.5\n")

command = [os.environ["PROGRAM"], "cut", "large.model", "lumber.csv"]
lines = subprocess.run(command, check=True, stdout=subprocess.PIPE, timeout=60).stdout.splitlines()
assert lines[-1] == b"50,001 solids: 50,001 pieces in 2,000 groups, 0 unrecognized", lines[-1]

# The longest boards come first, so board i is on line i % LENGTHS, and so is the sliced one.
with open("large.model", "rb") as file:
    assert file.read(len(geometry)) == geometry
    for i in range(BOARDS + 1):
        assert file.read(8) == lines[1 + i % LENGTHS].split()[0].ljust(8, b"\0"), i
    assert file.read() == b""
