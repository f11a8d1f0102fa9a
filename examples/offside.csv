frame,id,team,x,y,vx,vy
0,1,home,-44,0,1,0
0,2,home,-12,-24,4,1
0,5,home,-20,-8,3,0
0,6,home,-21,9,3,0
0,3,home,-8,26,5,0
0,4,home,-7,-1,3,1
0,8,home,2,11,5,1
0,10,home,5,-6,6,1
0,7,home,12,-24,7,2
0,9,home,16,2,6,-2
0,11,home,13,22,7,-2
0,21,away,47,0,-0.5,0
0,22,away,17,17,5,-1
0,25,away,21,6,4,-1
0,26,away,20,-6,4,1
0,23,away,15,-17,5,-1
0,24,away,8,1,4,-1
0,28,away,-1,7,5,0
0,30,away,-3,-12,4,2
0,27,away,-10,20,4,-1
0,29,away,-16,1,1,0
0,31,away,-13,-17,3,0
0,,ball,6,-5.5,,
25,1,home,-43,0,1,0
25,2,home,-8,-23,4,1
25,5,home,-17,-8,3,0
25,6,home,-18,9,3,0
25,3,home,-3,26,5,0
25,4,home,-4,0,3,1
25,8,home,7,12,5,1
25,10,home,11,-5,6,1
25,7,home,19,-22,7,2
25,9,home,38,5,6,-2
25,11,home,20,20,7,-2
25,21,away,46.5,0,-0.5,0
25,22,away,22,16,5,-1
25,25,away,25,5,4,-1
25,26,away,24,-5,4,1
25,23,away,20,-18,5,-1
25,24,away,12,0,4,-1
25,28,away,4,7,5,0
25,30,away,1,-10,4,2
25,27,away,-6,19,4,-1
25,29,away,-15,1,1,0
25,31,away,-10,-17,3,0
25,,ball,12,-4,,
50,1,home,-42,0,1,0
50,2,home,-4,-22,4,1
50,5,home,-14,-8,3,0
50,6,home,-15,9,3,0
50,3,home,2,26,5,0
50,4,home,-1,1,3,1
50,8,home,12,13,5,1
50,10,home,17,-4,6,1
50,7,home,26,-20,7,2
50,9,home,44,3,6,-2
50,11,home,27,18,7,-2
50,21,away,46,0,-0.5,0
50,22,away,27,15,5,-1
50,25,away,29,4,4,-1
50,26,away,28,-4,4,1
50,23,away,25,-19,5,-1
50,24,away,16,-1,4,-1
50,28,away,9,7,5,0
50,30,away,5,-8,4,2
50,27,away,-2,18,4,-1
50,29,away,-14,1,1,0
50,31,away,-7,-17,3,0
50,,ball,,,,
