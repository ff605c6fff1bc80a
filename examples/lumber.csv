name,thickness,width
4x4,3 1/2,3 1/2
6x6,5 1/2,5 1/2
2x12,1 1/2,11 1/4
2x10,1 1/2,9 1/4
2x8,1 1/2,7 1/4
2x6,1 1/2,5 1/2
2x4,1 1/2,3 1/2
2x2,1 1/2,1 1/2
5/4x6,1,5 1/2
