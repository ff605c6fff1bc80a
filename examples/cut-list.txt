Label  Qty  Lumber  Length     Left end        Right end                           Solids
A        2  4x4     30"        square          square                              3-4
B        2  4x4     23 1/2"    miter 45° back  miter 45° back                      7-8
C        2  2x10    144"       square          square                              5-6
D        2  2x8     144"       square          square                              9-10
E       10  2x8     117"       square          square                              11-20
F        8  2x8     14 1/2"    square          square                              21-28
G        1  2x8     13"        square          square                              29
H        1  2x4     60 15/16"  square          miter 10° back, bevel 38.3° top     66
I        1  2x4     60 15/16"  square          miter 10° back, bevel 38.3° bottom  65
J        2  5/4x6   144"       miter 45° back  miter 45° back                      30-31
K       19  5/4x6   133"       square          square                              34-52
L        2  5/4x6   120"       miter 45° back  miter 45° back                      32-33
M       10  5/4x6   36"        square          square                              55-64

Lay each board on a wide face. Lengths run from long point to long point, and angles are
saw settings. Front, back, top and bottom say where the long point of the cut is.

Unrecognized shapes
  solid 1: not a plain board with one straight cut at each end
  solid 2: not a plain board with one straight cut at each end
  solid 53: not a plain board with one straight cut at each end
  solid 54: not a plain board with one straight cut at each end

66 solids: 62 pieces in 13 groups, 4 unrecognized
