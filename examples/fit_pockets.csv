tray,pocket,x_mm,y_mm,z_mm,capacity,plates,gradient_t_per_m
1,1,360.00,0.00,-550.00,60,1,1.331
1,2,360.00,0.00,-471.43,60,4,0.838
1,3,360.00,0.00,-392.86,60,0,0.485
1,4,360.00,0.00,-314.29,60,2,0.248
1,5,360.00,0.00,-235.71,60,0,0.105
1,6,360.00,0.00,-157.14,60,3,0.031
1,7,360.00,0.00,-78.57,60,3,0.004
1,8,360.00,0.00,0.00,60,3,0.0
1,9,360.00,0.00,78.57,60,5,-0.004
1,10,360.00,0.00,157.14,60,3,-0.031
1,11,360.00,0.00,235.71,60,1,-0.105
1,12,360.00,0.00,314.29,60,0,-0.248
1,13,360.00,0.00,392.86,60,3,-0.485
1,14,360.00,0.00,471.43,60,0,-0.838
1,15,360.00,0.00,550.00,60,3,-1.331
2,1,332.60,137.77,-550.00,60,3,1.331
2,2,332.60,137.77,-471.43,60,4,0.838
2,3,332.60,137.77,-392.86,60,0,0.485
2,4,332.60,137.77,-314.29,60,5,0.248
2,5,332.60,137.77,-235.71,60,3,0.105
2,6,332.60,137.77,-157.14,60,2,0.031
2,7,332.60,137.77,-78.57,60,5,0.004
2,8,332.60,137.77,0.00,60,1,0.0
2,9,332.60,137.77,78.57,60,4,-0.004
2,10,332.60,137.77,157.14,60,0,-0.031
2,11,332.60,137.77,235.71,60,2,-0.105
2,12,332.60,137.77,314.29,60,0,-0.248
2,13,332.60,137.77,392.86,60,0,-0.485
2,14,332.60,137.77,471.43,60,0,-0.838
2,15,332.60,137.77,550.00,60,5,-1.331
3,1,254.56,254.56,-550.00,60,4,1.331
3,2,254.56,254.56,-471.43,60,0,0.838
3,3,254.56,254.56,-392.86,60,3,0.485
3,4,254.56,254.56,-314.29,60,5,0.248
3,5,254.56,254.56,-235.71,60,1,0.105
3,6,254.56,254.56,-157.14,60,3,0.031
3,7,254.56,254.56,-78.57,60,5,0.004
3,8,254.56,254.56,0.00,60,0,0.0
3,9,254.56,254.56,78.57,60,4,-0.004
3,10,254.56,254.56,157.14,60,1,-0.031
3,11,254.56,254.56,235.71,60,3,-0.105
3,12,254.56,254.56,314.29,60,3,-0.248
3,13,254.56,254.56,392.86,60,4,-0.485
3,14,254.56,254.56,471.43,60,1,-0.838
3,15,254.56,254.56,550.00,60,2,-1.331
4,1,137.77,332.60,-550.00,60,1,1.331
4,2,137.77,332.60,-471.43,60,5,0.838
4,3,137.77,332.60,-392.86,60,1,0.485
4,4,137.77,332.60,-314.29,60,3,0.248
4,5,137.77,332.60,-235.71,60,2,0.105
4,6,137.77,332.60,-157.14,60,0,0.031
4,7,137.77,332.60,-78.57,60,3,0.004
4,8,137.77,332.60,0.00,60,4,0.0
4,9,137.77,332.60,78.57,60,5,-0.004
4,10,137.77,332.60,157.14,60,0,-0.031
4,11,137.77,332.60,235.71,60,1,-0.105
4,12,137.77,332.60,314.29,60,5,-0.248
4,13,137.77,332.60,392.86,60,5,-0.485
4,14,137.77,332.60,471.43,60,2,-0.838
4,15,137.77,332.60,550.00,60,0,-1.331
5,1,0.00,360.00,-550.00,60,5,1.331
5,2,0.00,360.00,-471.43,60,2,0.838
5,3,0.00,360.00,-392.86,60,5,0.485
5,4,0.00,360.00,-314.29,60,5,0.248
5,5,0.00,360.00,-235.71,60,4,0.105
5,6,0.00,360.00,-157.14,60,3,0.031
5,7,0.00,360.00,-78.57,60,4,0.004
5,8,0.00,360.00,0.00,60,5,0.0
5,9,0.00,360.00,78.57,60,1,-0.004
5,10,0.00,360.00,157.14,60,2,-0.031
5,11,0.00,360.00,235.71,60,2,-0.105
5,12,0.00,360.00,314.29,60,4,-0.248
5,13,0.00,360.00,392.86,60,3,-0.485
5,14,0.00,360.00,471.43,60,4,-0.838
5,15,0.00,360.00,550.00,60,3,-1.331
6,1,-137.77,332.60,-550.00,60,4,1.331
6,2,-137.77,332.60,-471.43,60,0,0.838
6,3,-137.77,332.60,-392.86,60,3,0.485
6,4,-137.77,332.60,-314.29,60,1,0.248
6,5,-137.77,332.60,-235.71,60,5,0.105
6,6,-137.77,332.60,-157.14,60,3,0.031
6,7,-137.77,332.60,-78.57,60,3,0.004
6,8,-137.77,332.60,0.00,60,5,0.0
6,9,-137.77,332.60,78.57,60,1,-0.004
6,10,-137.77,332.60,157.14,60,2,-0.031
6,11,-137.77,332.60,235.71,60,4,-0.105
6,12,-137.77,332.60,314.29,60,5,-0.248
6,13,-137.77,332.60,392.86,60,5,-0.485
6,14,-137.77,332.60,471.43,60,5,-0.838
6,15,-137.77,332.60,550.00,60,2,-1.331
7,1,-254.56,254.56,-550.00,60,0,1.331
7,2,-254.56,254.56,-471.43,60,3,0.838
7,3,-254.56,254.56,-392.86,60,5,0.485
7,4,-254.56,254.56,-314.29,60,4,0.248
7,5,-254.56,254.56,-235.71,60,0,0.105
7,6,-254.56,254.56,-157.14,60,1,0.031
7,7,-254.56,254.56,-78.57,60,4,0.004
7,8,-254.56,254.56,0.00,60,3,0.0
7,9,-254.56,254.56,78.57,60,2,-0.004
7,10,-254.56,254.56,157.14,60,3,-0.031
7,11,-254.56,254.56,235.71,60,5,-0.105
7,12,-254.56,254.56,314.29,60,0,-0.248
7,13,-254.56,254.56,392.86,60,3,-0.485
7,14,-254.56,254.56,471.43,60,0,-0.838
7,15,-254.56,254.56,550.00,60,2,-1.331
8,1,-332.60,137.77,-550.00,60,5,1.331
8,2,-332.60,137.77,-471.43,60,4,0.838
8,3,-332.60,137.77,-392.86,60,4,0.485
8,4,-332.60,137.77,-314.29,60,4,0.248
8,5,-332.60,137.77,-235.71,60,3,0.105
8,6,-332.60,137.77,-157.14,60,5,0.031
8,7,-332.60,137.77,-78.57,60,1,0.004
8,8,-332.60,137.77,0.00,60,1,0.0
8,9,-332.60,137.77,78.57,60,4,-0.004
8,10,-332.60,137.77,157.14,60,1,-0.031
8,11,-332.60,137.77,235.71,60,0,-0.105
8,12,-332.60,137.77,314.29,60,1,-0.248
8,13,-332.60,137.77,392.86,60,4,-0.485
8,14,-332.60,137.77,471.43,60,4,-0.838
8,15,-332.60,137.77,550.00,60,1,-1.331
9,1,-360.00,0.00,-550.00,60,3,1.331
9,2,-360.00,0.00,-471.43,60,4,0.838
9,3,-360.00,0.00,-392.86,60,2,0.485
9,4,-360.00,0.00,-314.29,60,4,0.248
9,5,-360.00,0.00,-235.71,60,2,0.105
9,6,-360.00,0.00,-157.14,60,3,0.031
9,7,-360.00,0.00,-78.57,60,2,0.004
9,8,-360.00,0.00,0.00,60,5,0.0
9,9,-360.00,0.00,78.57,60,4,-0.004
9,10,-360.00,0.00,157.14,60,4,-0.031
9,11,-360.00,0.00,235.71,60,5,-0.105
9,12,-360.00,0.00,314.29,60,0,-0.248
9,13,-360.00,0.00,392.86,60,3,-0.485
9,14,-360.00,0.00,471.43,60,5,-0.838
9,15,-360.00,0.00,550.00,60,4,-1.331
10,1,-332.60,-137.77,-550.00,60,1,1.331
10,2,-332.60,-137.77,-471.43,60,4,0.838
10,3,-332.60,-137.77,-392.86,60,4,0.485
10,4,-332.60,-137.77,-314.29,60,1,0.248
10,5,-332.60,-137.77,-235.71,60,3,0.105
10,6,-332.60,-137.77,-157.14,60,0,0.031
10,7,-332.60,-137.77,-78.57,60,3,0.004
10,8,-332.60,-137.77,0.00,60,2,0.0
10,9,-332.60,-137.77,78.57,60,4,-0.004
10,10,-332.60,-137.77,157.14,60,4,-0.031
10,11,-332.60,-137.77,235.71,60,1,-0.105
10,12,-332.60,-137.77,314.29,60,4,-0.248
10,13,-332.60,-137.77,392.86,60,3,-0.485
10,14,-332.60,-137.77,471.43,60,3,-0.838
10,15,-332.60,-137.77,550.00,60,2,-1.331
11,1,-254.56,-254.56,-550.00,60,3,1.331
11,2,-254.56,-254.56,-471.43,60,2,0.838
11,3,-254.56,-254.56,-392.86,60,0,0.485
11,4,-254.56,-254.56,-314.29,60,4,0.248
11,5,-254.56,-254.56,-235.71,60,4,0.105
11,6,-254.56,-254.56,-157.14,60,4,0.031
11,7,-254.56,-254.56,-78.57,60,4,0.004
11,8,-254.56,-254.56,0.00,60,2,0.0
11,9,-254.56,-254.56,78.57,60,3,-0.004
11,10,-254.56,-254.56,157.14,60,4,-0.031
11,11,-254.56,-254.56,235.71,60,0,-0.105
11,12,-254.56,-254.56,314.29,60,1,-0.248
11,13,-254.56,-254.56,392.86,60,5,-0.485
11,14,-254.56,-254.56,471.43,60,1,-0.838
11,15,-254.56,-254.56,550.00,60,4,-1.331
12,1,-137.77,-332.60,-550.00,60,4,1.331
12,2,-137.77,-332.60,-471.43,60,1,0.838
12,3,-137.77,-332.60,-392.86,60,0,0.485
12,4,-137.77,-332.60,-314.29,60,4,0.248
12,5,-137.77,-332.60,-235.71,60,2,0.105
12,6,-137.77,-332.60,-157.14,60,0,0.031
12,7,-137.77,-332.60,-78.57,60,5,0.004
12,8,-137.77,-332.60,0.00,60,0,0.0
12,9,-137.77,-332.60,78.57,60,0,-0.004
12,10,-137.77,-332.60,157.14,60,0,-0.031
12,11,-137.77,-332.60,235.71,60,3,-0.105
12,12,-137.77,-332.60,314.29,60,0,-0.248
12,13,-137.77,-332.60,392.86,60,2,-0.485
12,14,-137.77,-332.60,471.43,60,1,-0.838
12,15,-137.77,-332.60,550.00,60,2,-1.331
13,1,0.00,-360.00,-550.00,60,0,1.331
13,2,0.00,-360.00,-471.43,60,4,0.838
13,3,0.00,-360.00,-392.86,60,1,0.485
13,4,0.00,-360.00,-314.29,60,2,0.248
13,5,0.00,-360.00,-235.71,60,2,0.105
13,6,0.00,-360.00,-157.14,60,0,0.031
13,7,0.00,-360.00,-78.57,60,1,0.004
13,8,0.00,-360.00,0.00,60,1,0.0
13,9,0.00,-360.00,78.57,60,2,-0.004
13,10,0.00,-360.00,157.14,60,4,-0.031
13,11,0.00,-360.00,235.71,60,1,-0.105
13,12,0.00,-360.00,314.29,60,5,-0.248
13,13,0.00,-360.00,392.86,60,2,-0.485
13,14,0.00,-360.00,471.43,60,5,-0.838
13,15,0.00,-360.00,550.00,60,5,-1.331
14,1,137.77,-332.60,-550.00,60,2,1.331
14,2,137.77,-332.60,-471.43,60,3,0.838
14,3,137.77,-332.60,-392.86,60,5,0.485
14,4,137.77,-332.60,-314.29,60,2,0.248
14,5,137.77,-332.60,-235.71,60,3,0.105
14,6,137.77,-332.60,-157.14,60,3,0.031
14,7,137.77,-332.60,-78.57,60,0,0.004
14,8,137.77,-332.60,0.00,60,0,0.0
14,9,137.77,-332.60,78.57,60,2,-0.004
14,10,137.77,-332.60,157.14,60,3,-0.031
14,11,137.77,-332.60,235.71,60,2,-0.105
14,12,137.77,-332.60,314.29,60,3,-0.248
14,13,137.77,-332.60,392.86,60,1,-0.485
14,14,137.77,-332.60,471.43,60,2,-0.838
14,15,137.77,-332.60,550.00,60,0,-1.331
15,1,254.56,-254.56,-550.00,60,2,1.331
15,2,254.56,-254.56,-471.43,60,5,0.838
15,3,254.56,-254.56,-392.86,60,4,0.485
15,4,254.56,-254.56,-314.29,60,1,0.248
15,5,254.56,-254.56,-235.71,60,4,0.105
15,6,254.56,-254.56,-157.14,60,3,0.031
15,7,254.56,-254.56,-78.57,60,0,0.004
15,8,254.56,-254.56,0.00,60,1,0.0
15,9,254.56,-254.56,78.57,60,0,-0.004
15,10,254.56,-254.56,157.14,60,3,-0.031
15,11,254.56,-254.56,235.71,60,1,-0.105
15,12,254.56,-254.56,314.29,60,0,-0.248
15,13,254.56,-254.56,392.86,60,5,-0.485
15,14,254.56,-254.56,471.43,60,1,-0.838
15,15,254.56,-254.56,550.00,60,3,-1.331
16,1,332.60,-137.77,-550.00,60,5,1.331
16,2,332.60,-137.77,-471.43,60,4,0.838
16,3,332.60,-137.77,-392.86,60,5,0.485
16,4,332.60,-137.77,-314.29,60,3,0.248
16,5,332.60,-137.77,-235.71,60,4,0.105
16,6,332.60,-137.77,-157.14,60,1,0.031
16,7,332.60,-137.77,-78.57,60,5,0.004
16,8,332.60,-137.77,0.00,60,5,0.0
16,9,332.60,-137.77,78.57,60,4,-0.004
16,10,332.60,-137.77,157.14,60,3,-0.031
16,11,332.60,-137.77,235.71,60,1,-0.105
16,12,332.60,-137.77,314.29,60,4,-0.248
16,13,332.60,-137.77,392.86,60,5,-0.485
16,14,332.60,-137.77,471.43,60,0,-0.838
16,15,332.60,-137.77,550.00,60,3,-1.331
