# The model format

A model is a header, five tables and the labels, with nothing between or after them. Numbers are
little-endian. Each table is a `u32` count followed by that many records. Records are numbered from 1,
and a link is the number of a record in the table before.

| Part | Each record |
|-|-|
| header | The four bytes `DECK`, and the version, 1, as a `u32`. |
| points | x, y and z as `f64`, in inches, on right-handed axes. Each is within ±1,000,000,000. |
| edges | Two `u32` links to points: where the straight edge starts, and where it ends. |
| loops | A `u32` count, and that many `i32` links to edges. A negative link walks its edge backward. |
| faces | A `u32` count, and that many `u32` links to loops: the outline, and then any holes. |
| solids | A `u32` count, and that many `u32` links to faces. |
| labels | No count, but eight bytes for each solid: ASCII from `!` to `~`, padded with zero bytes. |

## Links
The whole file is refused unless every link leads to a record, every loop is in exactly one face, and
every face is in exactly one solid. Points and edges may be shared or unused.

A solid is *damaged* unless all of these hold, but the rest of the model is still read:
- It has a face, and each face has a loop.
- Each loop has three or more edges, and each of them ends at the point where the next one starts.
- Its loops walk each of their edges exactly once in each direction. So the outlines all run the same
  way around, seen from outside, and holes run the other way. Either way will do.
- Each face is flat: its corners fit between two parallel planes that are 1/300" apart.
