# Writes a model from FORMAT.md alone, for the scripts beside it.
import math
import random
import struct

points, edges, loops, solids = [], [], [], []


def add_solid(corners, faces):
    """Adds a solid at a random place and angle. Each face lists positions in `corners`."""
    first = len(points) + 1
    angles = [random.uniform(0, math.tau) for _ in range(3)]
    turns = [(math.cos(angle), math.sin(angle)) for angle in angles]
    offset = [random.uniform(-1e6, 1e6) for _ in range(3)]
    for x, y, z in corners:
        for cos, sin in turns:
            x, y, z = z, x * cos - y * sin, x * sin + y * cos
        points.append((x + offset[0], y + offset[1], z + offset[2]))

    numbers = {}
    solids.append(range(len(loops) + 1, len(loops) + len(faces) + 1))
    for face in faces:
        steps = []
        for start, end in zip(face, face[1:] + face[:1]):
            if (end, start) in numbers:
                steps.append(-numbers[end, start])
            else:
                edges.append((first + start, first + end))
                numbers[start, end] = len(edges)
                steps.append(len(edges))
        loops.append(steps)


def add_board(thickness, width, length, slices=1, miter=0):
    """Adds a board whose sides are each split into `slices` faces. Its right end may be mitered."""
    section = [(0, 0), (width, 0), (width, thickness), (0, thickness)]
    slope = math.tan(math.radians(miter))
    corners = [
        ((length - y * slope) * i / slices, y, z) for i in range(slices + 1) for y, z in section
    ]
    faces = [[3, 2, 1, 0], [4 * slices + k for k in range(4)]]
    for at in range(0, 4 * slices, 4):
        for k in range(4):
            faces.append([at + k, at + (k + 1) % 4, at + 4 + (k + 1) % 4, at + 4 + k])
    add_solid(corners, faces)


def table(records):
    return struct.pack("<I", len(records)) + b"".join(records)


def links(numbers):
    return struct.pack(f"<I{len(numbers)}i", len(numbers), *numbers)


def save(path):
    """Saves the solids with no labels, and starts a new model. Returns what precedes the labels."""
    geometry = b"".join([
        b"DECK\1\0\0\0",
        table([struct.pack("<3d", *point) for point in points]),
        table([struct.pack("<2I", *edge) for edge in edges]),
        table([links(steps) for steps in loops]),
        table([links([i + 1]) for i in range(len(loops))]),
        table([links(faces) for faces in solids]),
    ])
    with open(path, "wb") as file:
        file.write(geometry + bytes(8 * len(solids)))
    for records in (points, edges, loops, solids):
        records.clear()
    return geometry
