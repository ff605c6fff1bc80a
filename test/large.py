#!/usr/bin/env python3
# Runs the built program, $PROGRAM, on a large model. The model is written from FORMAT.md alone, so
# this also checks that another program can write what cutlist reads, and read the labels back.
import math
import os
import random
import struct
import subprocess

BOARDS = 50_000
LENGTHS = 2_000
SLICES = 20_000

points, edges, loops, solids = [], [], [], []


def add_solid(corners, faces):
    """Adds a solid at a random place and angle. Each face lists positions in `corners`."""
    first = len(points) + 1
    angles = [random.uniform(0, math.tau) for _ in range(3)]
    turns = [(math.cos(angle), math.sin(angle)) for angle in angles]
    offset = [random.uniform(-1e6, 1e6) for _ in range(3)]
    for x, y, z in corners:
        for cos, sin in turns:
            x, y, z = z, x * cos - y * sin, x * sin + y * cos
        points.append((x + offset[0], y + offset[1], z + offset[2]))

    numbers = {}
    solids.append(range(len(loops) + 1, len(loops) + len(faces) + 1))
    for face in faces:
        steps = []
        for start, end in zip(face, face[1:] + face[:1]):
            if (end, start) in numbers:
                steps.append(-numbers[end, start])
            else:
                edges.append((first + start, first + end))
                numbers[start, end] = len(edges)
                steps.append(len(edges))
        loops.append(steps)


def add_2x6(length, slices=1):
    """Adds a board whose sides are each split into `slices` faces."""
    section = [(0, 0), (5.5, 0), (5.5, 1.5), (0, 1.5)]
    corners = [(length * i / slices, y, z) for i in range(slices + 1) for y, z in section]
    faces = [[3, 2, 1, 0], [4 * slices + k for k in range(4)]]
    for at in range(0, 4 * slices, 4):
        for k in range(4):
            faces.append([at + k, at + (k + 1) % 4, at + 4 + (k + 1) % 4, at + 4 + k])
    add_solid(corners, faces)


def table(records):
    return struct.pack("<I", len(records)) + b"".join(records)


def links(numbers):
    return struct.pack(f"<I{len(numbers)}i", len(numbers), *numbers)


random.seed(1)
for i in range(BOARDS):
    add_2x6(200 - i % LENGTHS / 16)
add_2x6(200, SLICES)

geometry = b"".join([
    b"DECK\1\0\0\0",
    table([struct.pack("<3d", *point) for point in points]),
    table([struct.pack("<2I", *edge) for edge in edges]),
    table([links(steps) for steps in loops]),
    table([links([i + 1]) for i in range(len(loops))]),
    table([links(faces) for faces in solids]),
])
with open("large.model", "wb") as file:
    file.write(geometry + bytes(8 * len(solids)))
with open("lumber.csv", "w") as file:
    file.write("name,thickness,width\n2x6,1.5,5.5\n")

command = [os.environ["PROGRAM"], "cut", "large.model", "lumber.csv"]
lines = subprocess.run(command, check=True, stdout=subprocess.PIPE, timeout=60).stdout.splitlines()
assert lines[-1] == b"50,001 solids: 50,001 pieces in 2,000 groups, 0 unrecognized", lines[-1]

# The longest boards come first, so board i is on line i % LENGTHS, and so is the sliced one.
with open("large.model", "rb") as file:
    assert file.read(len(geometry)) == geometry
    for i in range(len(solids)):
        assert file.read(8) == lines[1 + i % LENGTHS].split()[0].ljust(8, b"\0"), i
    assert file.read() == b""
