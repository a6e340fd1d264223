tray,pocket,x_mm,y_mm,z_mm,capacity,plates,gradient_t_per_m
1,1,360.00,0.00,-550.00,60,4,1.331
1,2,360.00,0.00,-412.50,60,18,0.562
1,3,360.00,0.00,-275.00,60,2,0.166
1,4,360.00,0.00,-137.50,60,8,0.021
1,5,360.00,0.00,0.00,60,3,0.0
1,6,360.00,0.00,137.50,60,15,-0.021
1,7,360.00,0.00,275.00,60,14,-0.166
1,8,360.00,0.00,412.50,60,15,-0.562
1,9,360.00,0.00,550.00,60,20,-1.331
2,1,254.56,254.56,-550.00,60,12,1.331
2,2,254.56,254.56,-412.50,60,6,0.562
2,3,254.56,254.56,-275.00,60,3,0.166
2,4,254.56,254.56,-137.50,60,15,0.021
2,5,254.56,254.56,0.00,60,0,0.0
2,6,254.56,254.56,137.50,60,12,-0.021
2,7,254.56,254.56,275.00,60,13,-0.166
2,8,254.56,254.56,412.50,60,19,-0.562
2,9,254.56,254.56,550.00,60,0,-1.331
3,1,0.00,360.00,-550.00,60,14,1.331
3,2,0.00,360.00,-412.50,60,8,0.562
3,3,0.00,360.00,-275.00,60,7,0.166
3,4,0.00,360.00,-137.50,60,18,0.021
3,5,0.00,360.00,0.00,60,3,0.0
3,6,0.00,360.00,137.50,60,10,-0.021
3,7,0.00,360.00,275.00,60,0,-0.166
3,8,0.00,360.00,412.50,60,0,-0.562
3,9,0.00,360.00,550.00,60,0,-1.331
4,1,-254.56,254.56,-550.00,60,20,1.331
4,2,-254.56,254.56,-412.50,60,17,0.562
4,3,-254.56,254.56,-275.00,60,0,0.166
4,4,-254.56,254.56,-137.50,60,12,0.021
4,5,-254.56,254.56,0.00,60,6,0.0
4,6,-254.56,254.56,137.50,60,13,-0.021
4,7,-254.56,254.56,275.00,60,0,-0.166
4,8,-254.56,254.56,412.50,60,16,-0.562
4,9,-254.56,254.56,550.00,60,7,-1.331
5,1,-360.00,0.00,-550.00,60,14,1.331
5,2,-360.00,0.00,-412.50,60,15,0.562
5,3,-360.00,0.00,-275.00,60,17,0.166
5,4,-360.00,0.00,-137.50,60,7,0.021
5,5,-360.00,0.00,0.00,60,11,0.0
5,6,-360.00,0.00,137.50,60,7,-0.021
5,7,-360.00,0.00,275.00,60,7,-0.166
5,8,-360.00,0.00,412.50,60,14,-0.562
5,9,-360.00,0.00,550.00,60,9,-1.331
6,1,-254.56,-254.56,-550.00,60,0,1.331
6,2,-254.56,-254.56,-412.50,60,13,0.562
6,3,-254.56,-254.56,-275.00,60,17,0.166
6,4,-254.56,-254.56,-137.50,60,20,0.021
6,5,-254.56,-254.56,0.00,60,3,0.0
6,6,-254.56,-254.56,137.50,60,5,-0.021
6,7,-254.56,-254.56,275.00,60,20,-0.166
6,8,-254.56,-254.56,412.50,60,9,-0.562
6,9,-254.56,-254.56,550.00,60,3,-1.331
7,1,0.00,-360.00,-550.00,60,10,1.331
7,2,0.00,-360.00,-412.50,60,16,0.562
7,3,0.00,-360.00,-275.00,60,13,0.166
7,4,0.00,-360.00,-137.50,60,16,0.021
7,5,0.00,-360.00,0.00,60,6,0.0
7,6,0.00,-360.00,137.50,60,9,-0.021
7,7,0.00,-360.00,275.00,60,9,-0.166
7,8,0.00,-360.00,412.50,60,18,-0.562
7,9,0.00,-360.00,550.00,60,15,-1.331
8,1,254.56,-254.56,-550.00,60,16,1.331
8,2,254.56,-254.56,-412.50,60,12,0.562
8,3,254.56,-254.56,-275.00,60,18,0.166
8,4,254.56,-254.56,-137.50,60,1,0.021
8,5,254.56,-254.56,0.00,60,15,0.0
8,6,254.56,-254.56,137.50,60,7,-0.021
8,7,254.56,-254.56,275.00,60,12,-0.166
8,8,254.56,-254.56,412.50,60,13,-0.562
8,9,254.56,-254.56,550.00,60,5,-1.331
