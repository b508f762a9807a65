CLOTH 1200 1500
COLOR লাল #b3261e
COLOR নীল #27346b
COLOR সবুজ #2f6b3c
COLOR হলুদ #c98a12
MOTIF seed হলুদ 0,42 16,39 30,30 39,16 42,0 39,-16 30,-30 16,-39 0,-42 -16,-39 -30,-30 -39,-16 -42,0 -39,16 -30,30 -16,39 0,42
DRAW seed লাল 0,26 13,23 23,13 26,0 23,-13 13,-23 0,-26 -13,-23 -23,-13 -26,0 -23,13 -13,23 0,26
DRAW seed হলুদ 0,10 7,7 10,0 7,-7 0,-10 -7,-7 -10,0 -7,7 0,10
RING heart seed 0,0 0 1 0
MOTIF petal লাল 0,0 18,19 27,39 30,58 27,77 20,96 11,116 0,135 -11,116 -20,96 -27,77 -30,58 -27,39 -18,19 0,0
DRAW petal লাল 0,20 10,34 16,47 17,61 15,74 11,88 6,101 0,115 -6,101 -11,88 -15,74 -17,61 -16,47 -10,34 0,20
DRAW petal হলুদ 0,40 0,95
RING lotus petal 0,0 55 8 0
MOTIF leaf নীল 0,0 18,15 27,30 30,45 27,60 20,75 11,90 0,105 -11,90 -20,75 -27,60 -30,45 -27,30 -18,15 0,0
DRAW leaf সবুজ 0,20 10,29 15,39 16,48 14,57 11,66 6,76 0,85 -6,76 -11,66 -14,57 -16,48 -15,39 -10,29 0,20
RING halo leaf 0,0 200 16 0
MOTIF kalka নীল 0,0 25,6 42,21 52,44 54,72 47,102 31,133 5,161 -32,185 -18,155 -20,130 -31,107 -43,82 -50,55 -44,25 -26,6 0,0
DRAW kalka লাল 0,16 17,20 29,30 36,46 37,65 32,86 21,106 3,126 -22,142 -12,122 -13,104 -21,88 -29,72 -34,53 -30,33 -18,20 0,16
DRAW kalka হলুদ 2,72 13,67 18,56 13,45 2,40 -9,45 -14,56 -9,67 2,72
CORNERS tips kalka 200 MIRRORED
MOTIF fish নীল -70,0 -50,20 -20,29 15,22 45,0 70,-22 62,0 70,22 45,0 15,-22 -20,-29 -50,-20 -70,0
DRAW fish লাল -38,22 -31,0 -38,-22
DRAW fish হলুদ -14,18 -4,0 -14,-18
DRAW fish হলুদ 6,14 16,0 6,-14
DRAW fish লাল -51,8 -47,4 -51,0 -55,4 -51,8
RING pond fish 0,0 420 2 0 MIRRORED
MOTIF vine সবুজ -40,0 -32,-8 -24,-13 -16,-13 -8,-8 0,0 8,8 16,13 24,13 32,8 40,0
DRAW vine লাল -20,-6 -29,10 -20,26 -11,10 -20,-6
DRAW vine লাল 20,6 29,-10 20,-26 11,-10 20,6
BORDER edge vine 110 145 4
MOTIF hill নীল -20,0 0,30 20,0
DRAW hill লাল -10,0 0,15 10,0
BORDER hem hill 18 60 4
CORNERS knots seed 95
