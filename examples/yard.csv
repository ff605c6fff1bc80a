name,thickness,width,lengths
4x4,3 1/2,3 1/2,8 10 12
6x6,5 1/2,5 1/2,8 12
2x12,1 1/2,11 1/4,12 16
2x10,1 1/2,9 1/4,12 16
2x8,1 1/2,7 1/4,8 12 16
2x6,1 1/2,5 1/2,8 12 16
2x4,1 1/2,3 1/2,8 10 12
2x2,1 1/2,1 1/2,8
5/4x6,1,5 1/2,16 8 12 10 12
