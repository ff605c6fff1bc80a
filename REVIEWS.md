# Reviews

## 2027-01-09, after ripped boards (6787f76)
One bug was found, and it needs coarse coordinates. The lumber list below is examples/yard.csv.

### Bug: a rotated full-width triangle is listed as a rip of other lumber
The input is two copies of one 2x12 triangle, with legs of 2" and 11 1/4". The second was turned 50° about
z and 35° about x, and its corners were then rounded to 0.001". Run this with `PYTHONPATH=test python3 -B`:

    import model_file as m
    flat = [(0, 0, 0), (2, 0, 0), (0, 11.25, 0), (0, 0, 1.5), (2, 0, 1.5), (0, 11.25, 1.5)]
    turned = [(0, 0, 0), (1.286, 1.255, 0.879), (-8.618, 5.924, 4.148),
              (0, -0.86, 1.229), (1.286, 0.395, 2.107), (-8.618, 5.063, 5.376)]
    for corners in flat, turned:
        m.add_solid(corners, [[2, 1, 0], [3, 4, 5], [0, 1, 4, 3], [1, 2, 5, 4], [2, 0, 3, 5]])
        m.points[-6:] = corners  # undoes add_solid's random move
    m.save("tmp/wedges.model")

**The right answer** is one line for both, 2" of 2x12. Rotating a board never changes its group (rule 2),
and a solid that can be listed without a rip is never ripped (rule 11). At such coordinates NOTES.md and
README.md allow the triangle to be *unrecognized*, as it was before rips, but not to be another piece.

**The program,** run as `tmp/main cut tmp/wedges.model examples/yard.csv --plan`, exits 0 with no warning,
and orders a 2x4 as well as the 2x12:

    A        1  2x12              2"       square    miter 10.1° back  1
    B        1  2x4 ripped to 2"  11 1/4"  square    miter 79.9° back  2

Line B does give the shape, but it takes a rip and an 80° miter where one 10° cut would do. The same
happened to 148 of 19,000 rotated triangles at 0.001", all with miters of 8° to 15°, in 2x10, 2x12 and
5/4x6. At 0.0001" and in single precision it wasn't seen.

### For the owner to decide
These are as the notes or the tickets say, or can't be helped, but each could cost you on a job.
- **The plan doesn't say which boards to rip.** Three 40" pieces that are 5 1/2", 3 1/4" and 3" wide get
  three rows that differ only in their labels. Crosscut one before you look up its label, and it's too
  late to rip it whole.
- **Widths never share a board.** Those three pieces buy 24' of 5/4x6, where crosscutting first needs 12'.
- **A tapered last board isn't ordered,** and the exit code is 0. One that's 133" long and goes from 3 1/2"
  to 3" is "not a plain board". One that tapers to a point is listed only by luck: 133" by 3 1/4" is a rip
  with an 88.6° miter, and 132" by 3" is unrecognized.
- **A rip that doesn't saw true has a misleading reason.** With an 80° miter, a 1" board that's 3 1/4" wide
  is ripped, but at 3 9/32" it's `no lumber in the list is 1" x 3 9/32"`. That also happens at a 60° miter
  with a 60° bevel, if the board is about 1/32" off its lumber's thickness.
- **A short mitered rip is "not a plain board",** such as one that's 4 1/2" wide, 4" long and 1" thick.
- **Plates and short rips may be listed as what they aren't.** A 1" base plate for a 4x4 is ordered as
  `5/4x6 ripped to 3 1/2"`. A 2x4 that's ripped to 3" and is 7 1/4" long is 3" of 2x8, across the grain.
- **One more piece can cost much more lumber.** Forty 59" pieces of 5/4x6 buy 200'. Forty-one buy 218',
  where 206' would do.
- **Coarse coordinates can split a group by length,** though README.md's limits name only angles. At 0.001",
  rotated copies of a 5/4x6 with parallel 22.5° miters and 3" edges were 5 1/4" or 5 5/16".
- **A second hard link to the model keeps the old labels,** and nothing says so during the run.

### What was tried, and held
- Every given case, the ticket's "More cases", and sizes on each side of the 1/32" limits.
- About 14,000 generated boards, blocks and wedges, of which 6,866 were ripped. A separate script chose each
  rip's lumber and sawed each printed line, and all were within 1/8". Only solids with the reason "no lumber"
  differ from the build before rips. Rotating and moving them changed two groups, half a billion inches
  out, and both were on the rounding point.
- Mirror images, triangulated and inside-out solids, inlaid faces, duplicates and separate shells.
- Plans for 1,165 widths, with several kerfs and trims. Each was sawn on paper, 971 matched a brute force on
  feet and ties, and the rest bought no more than the owner would. Shuffling changed no plan, and `--plan`
  changed no list or label.
- Lumber lists with a byte order mark, CRLF, quotes, line breaks, stray cells and bad numbers.
- 1,500 garbled or shortened models, a doubled one, pipes, links, six runs at once, a full standard output,
  and a model that was replaced during the run. None panicked or lost data.
- 50,000 rips under 50,000 labels (4 s), 50,000 in 1,250 widths (2 s), and solids with 100,000 faces.

## 2027-01-09, a second review of the same code (e0e9117)
This one looked where the first didn't, and found one more bug. The first review's bug is still open.

### Bug: a flat face that's shaped like an L, a U or a frame is called bent
The input is a 96" 2x12 whose top is split into a rectangle and an L that's 1 1/2" wide, and a steel angle
of 3" by 3" by 1/4". Each is there twice, once as drawn and once rotated, with its corners rounded to 0.001".
Run this with `PYTHONPATH=test python3 -B`:

    import math, model_file as m
    def add(corners, faces, z, x):  # turns it about z and then x, and rounds its corners
        m.add_solid(corners, faces)
        c, s, C, S = (f(math.radians(a)) for a in (z, x) for f in (math.cos, math.sin))
        spun = [(c*p - s*q, s*p + c*q, r) for p, q, r in corners]
        m.points[-len(corners):] = [[round(v, 3) for v in (p, C*q - S*r, S*q + C*r)] for p, q, r in spun]
    board = [(p, q, r) for r in (0, 1.5) for p, q in [(0, 0), (96, 0), (96, 11.25), (0, 11.25)]]
    board += [(96, 1.5, 1.5), (1.5, 1.5, 1.5), (1.5, 11.25, 1.5)]
    for z, x in (0, 0), (30, 20):
        add(board, [[3, 2, 1, 0], [4, 5, 8, 9, 10, 7], [9, 8, 6, 10], [0, 1, 5, 4], [1, 2, 6, 8, 5],
                    [2, 3, 7, 10, 6], [3, 0, 4, 7]], z, x)
    angle = [(p, q, r) for p in (0, 6) for q, r in [(0, 0), (3, 0), (3, .25), (.25, .25), (.25, 3), (0, 3)]]
    sides = [[i, (i + 1) % 6, (i + 1) % 6 + 6, i + 6] for i in range(6)]
    for z in 0, 45:
        add(angle, [[5, 4, 3, 2, 1, 0], [6, 7, 8, 9, 10, 11]] + sides, z, 0)
    m.save("tmp/flat.model")

**The right answer** is one line for two 96" 2x12s, two angles that are "not a plain board", and exit code 0.
FORMAT.md lets a face be 1/300" (0.0033") from its lowest corner to its highest. Measured from the rotated
plane, face 9 is 0.0008" and face 24 is 0.0007", so nothing is damaged. Rotating a board never changes its
group (rule 2), and coplanar faces count as one side. README.md's limit on coarse coordinates excuses only
boards with a point or with faces about 0.1" across, and doesn't let them be called damaged.

**The program,** run as `tmp/main cut tmp/flat.model examples/yard.csv --plan`, lists and orders only one of
the boards. It exits 1, with `the model has 2 damaged solids`:

    solid 2: damaged: face 9 isn't flat
    solid 3: not a plain board with one straight cut at each end
    solid 4: damaged: face 24 isn't flat

Hardware is the likelier way to meet this. A sound deck with joist hangers then fails with the code that
means that pieces may be missing, and real damage is hidden among the false reports. This is how often a
solid was called damaged when it was rotated at random, in 1,000 or 2,000 tries each:

| Solid | At 0.001" | At 0.0001" |
|-|-|-|
| The 2x12 above | 23% | 0 |
| A 96" 2x6 whose top has a 1/8" border around an inlaid face | 95% | 1% |
| The steel angle above | 30% | 0 |
| A 4" square post sleeve with 1/8" walls | 92% | 0 |
| A joist hanger: a U that's 1 1/2" by 7" and 0.05" thick | 98% | 0 |
| Flashing: an L that's 4" by 2" and 0.02" thick | over 99% | 40% |

For the hardware, turning it about z alone is nearly as bad. In single precision it hit 2% of the flashing
within 1,000" of the origin, and 57% within 3,000". It wasn't seen in double precision.

### For the owner to decide
These are as the notes or the tickets say, and the first review didn't list them.
- **Each small corner triangle buys a whole board.** Three 5/4 triangles with legs of 4", 5" and 6" are
  rips of three widths, so they buy 24'. Two miters each would cut them all from one offcut, with no rip.
- **A line that's missing from the lumber list now costs money quietly.** Without the 2x8, the sample's 21
  pieces of it are `2x10 ripped to 7 1/4"`, and are ordered as 2x10. Before rips they were unrecognized.
  A line can go missing unseen: ditto marks (`"`) in a notes column on two lines in a row are valid CSV, and
  swallow the second line.
- **A rip's lumber is chosen without its lengths.** A strip of 1 1/2" by 3" by 170" is left out of the plan,
  as no 2x4 is long enough, though a 16' 2x6 would give it.
- **A short block of a post isn't ordered,** and the exit code is 0. A 3" block of 4x4 is a slice, with the
  reason `no lumber in the list is 3" x 3 1/2"`. So is a 5" block of 6x6.
- **A triangle's lumber can change with its angle.** One of 2x6 with a square end is 2x6 at 45°. At 40° it's
  2x4 with miters of 40° and 50°, as it's then within the slack of 3 1/2" across its longest side.
- **A taper that nobody could see drops a board,** though its size may be 1/32" off. A 12' 5/4x6 that's
  1/128" narrower at one end is "not a plain board".
- **Finer coordinates can split a group too.** README.md names only 0.001". At 0.0001" or in single
  precision, about 1 in 3,000 rotated boards moved by 1/16", and 1 in 600 by 0.1°.

### What was tried, and held
- 30,000 boards, posts and short blocks with miters and bevels, at each of three precisions. None changed
  lumber. At 0.001", four posts with steep parallel cuts and 1/2" edges became unrecognized.
- About 35,000 wedges with a short edge under 0.012", moved, reordered and triangulated. Also triangles at
  every half degree from 10° to 60°, with their lengths typed to 1/16", 0.01", 0.001" and 0.0001".
- Sides meshed into grids of up to 64 by 6 cells and into 200 strips, at four precisions. Boards that share
  their points and edges with their neighbors.
- 480 plans of 9 to 36 pieces, with angled ends, up to 100 lengths, and kerfs and trims up to 1" and 12".
  All matched a separate exact search on feet and ties.
- Lumber lists with bare CRs, blank rows and headings, inch marks, control characters and huge numbers, and
  odd spellings of `--kerf`.
- A model with a 251-byte name, a name that isn't UTF-8 or an extended attribute, a limit on file size, and
  closed standard streams. Forty runs on 50,000 boards were sent a signal late in the run, and each left the
  old labels or the new. The next run removed the temporary file that was left.
