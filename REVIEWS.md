# Reviews

## 2027-01-09, after ripped boards (6787f76)
One bug was found, and it needs coarse coordinates. The lumber list below is examples/yard.csv.

### Bug: a rotated full-width triangle is listed as a rip of other lumber
The input is two copies of one 2x12 triangle, with legs of 2" and 11 1/4". The second was turned 50° about
z and 35° about x, and its corners were then rounded to 0.001". Run this with `PYTHONPATH=test python3 -B`:

    import model_file as m
    flat = [(0, 0, 0), (2, 0, 0), (0, 11.25, 0), (0, 0, 1.5), (2, 0, 1.5), (0, 11.25, 1.5)]
    turned = [(0, 0, 0), (1.286, 1.255, 0.879), (-8.618, 5.924, 4.148),
              (0, -0.86, 1.229), (1.286, 0.395, 2.107), (-8.618, 5.063, 5.376)]
    for corners in flat, turned:
        m.add_solid(corners, [[2, 1, 0], [3, 4, 5], [0, 1, 4, 3], [1, 2, 5, 4], [2, 0, 3, 5]])
        m.points[-6:] = corners  # undoes add_solid's random move
    m.save("tmp/wedges.model")

**The right answer** is one line for both, 2" of 2x12. Rotating a board never changes its group (rule 2),
and a solid that can be listed without a rip is never ripped (rule 11). At such coordinates NOTES.md and
README.md allow the triangle to be *unrecognized*, as it was before rips, but not to be another piece.

**The program,** run as `tmp/main cut tmp/wedges.model examples/yard.csv --plan`, exits 0 with no warning,
and orders a 2x4 as well as the 2x12:

    A        1  2x12              2"       square    miter 10.1° back  1
    B        1  2x4 ripped to 2"  11 1/4"  square    miter 79.9° back  2

Line B does give the shape, but it takes a rip and an 80° miter where one 10° cut would do. The same
happened to 148 of 19,000 rotated triangles at 0.001", all with miters of 8° to 15°, in 2x10, 2x12 and
5/4x6. At 0.0001" and in single precision it wasn't seen.

### For the owner to decide
These are as the notes or the tickets say, or can't be helped, but each could cost you on a job.
- **The plan doesn't say which boards to rip.** Three 40" pieces that are 5 1/2", 3 1/4" and 3" wide get
  three rows that differ only in their labels. Crosscut one before you look up its label, and it's too
  late to rip it whole.
- **Widths never share a board.** Those three pieces buy 24' of 5/4x6, where crosscutting first needs 12'.
- **A tapered last board isn't ordered,** and the exit code is 0. One that's 133" long and goes from 3 1/2"
  to 3" is "not a plain board". One that tapers to a point is listed only by luck: 133" by 3 1/4" is a rip
  with an 88.6° miter, and 132" by 3" is unrecognized.
- **A rip that doesn't saw true has a misleading reason.** With an 80° miter, a 1" board that's 3 1/4" wide
  is ripped, but at 3 9/32" it's `no lumber in the list is 1" x 3 9/32"`. That also happens at a 60° miter
  with a 60° bevel, if the board is about 1/32" off its lumber's thickness.
- **A short mitered rip is "not a plain board",** such as one that's 4 1/2" wide, 4" long and 1" thick.
- **Plates and short rips may be listed as what they aren't.** A 1" base plate for a 4x4 is ordered as
  `5/4x6 ripped to 3 1/2"`. A 2x4 that's ripped to 3" and is 7 1/4" long is 3" of 2x8, across the grain.
- **One more piece can cost much more lumber.** Forty 59" pieces of 5/4x6 buy 200'. Forty-one buy 218',
  where 206' would do.
- **Coarse coordinates can split a group by length,** though README.md's limits name only angles. At 0.001",
  rotated copies of a 5/4x6 with parallel 22.5° miters and 3" edges were 5 1/4" or 5 5/16".
- **A second hard link to the model keeps the old labels,** and nothing says so during the run.

### What was tried, and held
- Every given case, the ticket's "More cases", and sizes on each side of the 1/32" limits.
- About 14,000 generated boards, blocks and wedges, of which 6,866 were ripped. A separate script chose each
  rip's lumber and sawed each printed line, and all were within 1/8". Only solids with the reason "no lumber"
  differ from the build before rips. Rotating and moving them changed two groups, half a billion inches
  out, and both were on the rounding point.
- Mirror images, triangulated and inside-out solids, inlaid faces, duplicates and separate shells.
- Plans for 1,165 widths, with several kerfs and trims. Each was sawn on paper, 971 matched a brute force on
  feet and ties, and the rest bought no more than the owner would. Shuffling changed no plan, and `--plan`
  changed no list or label.
- Lumber lists with a byte order mark, CRLF, quotes, line breaks, stray cells and bad numbers.
- 1,500 garbled or shortened models, a doubled one, pipes, links, six runs at once, a full standard output,
  and a model that was replaced during the run. None panicked or lost data.
- 50,000 rips under 50,000 labels (4 s), 50,000 in 1,250 widths (2 s), and solids with 100,000 faces.
