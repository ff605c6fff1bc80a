Lumber  Buy  Length
4x4       1  10'
2x10      2  12'
2x8      12  12'
2x4       1  12'
5/4x6     2  16'
5/4x6    21  12'
5/4x6     2  10'

Lumber  Boards  Length  Offcut   Pieces from each
4x4          1  10'     12 1/4"  2 A, 2 B
2x10         2  12'     0"       1 C
2x8          2  12'     0"       1 D
2x8          8  12'     12 1/4"  1 E, 1 F
2x8          1  12'     13 3/4"  1 E, 1 G
2x8          1  12'     26 7/8"  1 E
2x4          1  12'     21 3/4"  1 H, 1 I
5/4x6        2  16'     11 3/8"  5 M
5/4x6        2  12'     0"       1 J
5/4x6       19  12'     10 7/8"  1 K
5/4x6        2  10'     0"       1 L

Plan: 62 pieces from 41 boards, 0 left out, 4 unrecognized
