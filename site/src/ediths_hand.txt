a 66,96 44,96 15,72 2,32 17,2 46,18 70,58 79,94 75,45 81,9 99,7
a 58,101 28,86 5,48 5,12 26,2 54,30 74,92 72,40 80,6 97,10
b 2,62 34,118 50,170 38,194 20,165 10,90 10,25 32,0 62,18 72,60 58,92 52,76 68,66 92,72
b 16,192 10,100 6,4 18,58 46,94 72,80 74,38 48,4 16,6
c 66,84 52,100 22,84 3,46 12,10 42,1 74,18
c 58,98 34,94 8,62 4,24 28,1 54,5 72,20
d 68,92 42,96 13,70 2,30 18,2 46,20 70,70 86,192 76,100 74,36 82,6 100,9
d 60,98 28,84 4,44 8,8 32,4 60,40 76,110 82,186 73,90 74,20 86,2 102,12
e 0,36 34,46 60,72 54,98 28,92 10,56 16,14 44,0 76,18
e 0,30 30,44 52,76 42,100 20,84 11,44 24,6 50,3 72,20
f 0,66 36,116 56,170 45,194 28,162 20,60 16,-50 26,-88 44,-56 40,-10 24,16 48,12 72,24
f 76,176 60,194 38,174 29,100 24,0 16,-76 / 0,92 36,96 70,102
g 66,96 42,96 13,70 3,32 18,5 46,20 70,60 78,94 72,10 60,-62 34,-92 12,-74 30,-36 68,-6 96,18
g 60,100 28,86 5,48 8,12 32,8 58,38 74,92 70,0 58,-68 28,-90 0,-68
h 0,62 32,116 48,170 37,194 20,164 13,90 9,0 22,56 50,94 72,84 74,42 78,8 98,8
h 16,192 10,96 5,0 18,54 46,94 68,84 70,42 75,7 94,9
i 14,98 8,50 10,12 24,1 42,14 / 18,146 22,150
i 12,96 6,44 11,7 25,3 40,16 / 20,142 27,148
j 44,98 40,10 32,-60 10,-92 -10,-74 8,-36 42,-6 68,18 / 48,146 52,150
j 42,96 38,0 30,-64 8,-88 -16,-70 / 46,142 52,148
k 0,62 32,116 47,170 36,194 20,164 13,90 9,0 20,56 50,96 70,82 54,56 26,46 50,34 68,5 92,10
k 14,192 9,96 5,0 / 68,104 40,70 12,50 38,36 62,5 86,9
l 0,52 32,108 50,166 40,195 21,166 12,90 15,24 32,1 56,15
l 0,44 28,96 44,154 36,184 19,154 12,80 18,16 36,2 56,18
m 8,98 8,50 4,0 16,56 40,95 58,82 58,40 56,4 68,58 92,95 111,82 112,40 117,7 136,9
m 0,82 12,98 17,60 12,0 25,58 47,94 63,78 61,6 74,58 96,90 113,76 113,34 120,4 138,12
n 8,98 8,50 4,0 18,56 46,95 67,84 69,42 74,7 94,9
n 0,82 12,98 17,60 12,0 27,58 54,95 73,80 73,36 80,4 98,12
o 36,100 12,78 2,38 18,4 48,6 70,42 68,82 48,99 42,84 62,72 94,78
o 32,96 8,68 4,26 26,0 56,16 70,58 58,94 40,94 50,78 70,76 92,84
p 14,100 10,10 4,-90 10,0 22,62 52,97 77,80 76,38 50,6 22,8
p 12,102 9,0 5,-86 / 13,62 44,96 72,84 74,42 48,8 20,8 56,0 92,18
q 66,96 42,96 13,70 3,32 18,4 46,20 70,60 78,96 70,0 66,-88 82,-56 100,-36
q 60,100 28,86 5,48 8,12 32,8 58,38 75,94 68,0 66,-70 78,-88 90,-54 72,-4 102,16
r 8,98 10,50 6,0 16,54 36,92 54,94 72,84
r 0,84 12,99 17,58 13,0 24,58 44,96 58,88 76,88
s 58,88 42,101 18,90 18,66 46,44 58,20 36,0 2,12
s 0,30 24,70 36,104 44,72 62,36 52,6 18,6 52,-1 84,16
t 30,164 23,90 20,28 33,1 60,14 / -4,102 30,105 68,110
t 28,156 21,80 21,20 37,1 60,18 / 0,98 36,104 76,114
u 10,98 4,48 12,8 34,6 58,44 72,98 69,44 76,8 96,9
u 8,96 3,40 16,3 42,18 62,58 70,94 68,36 77,4 95,13
v 2,96 16,56 30,0 54,48 66,100 72,84 92,82
v 0,88 12,96 22,48 32,0 58,54 74,100
w 6,98 4,44 18,2 40,30 54,80 56,30 74,2 98,36 104,98 110,84 130,82
w 2,96 12,48 24,0 42,42 56,82 66,40 80,0 102,52 114,100
x 72,98 38,52 2,0 / 4,94 22,80 42,40 62,6 86,10
x 2,98 32,54 58,10 80,4 / 70,100 38,52 4,-2
y 10,98 4,50 13,11 35,9 58,46 72,98 67,10 56,-62 30,-92 8,-74 26,-36 64,-6 92,18
y 8,96 4,44 18,8 44,22 70,96 65,0 54,-66 26,-90 -2,-68
z 4,92 34,96 68,98 36,50 2,2 32,6 58,1 82,12
z 6,98 38,94 66,96 32,44 4,0 40,3 78,8
A 0,0 36,92 70,180 88,90 106,0 / 14,62 60,66 112,74
B 20,176 15,90 10,0 / 4,160 50,180 88,160 80,118 40,96 86,86 104,48 76,8 20,2
C 108,152 84,180 38,158 6,96 12,32 54,0 110,26
D 22,174 17,90 12,0 / 0,170 54,174 104,136 114,74 78,18 6,0
E 98,158 72,180 30,164 26,124 62,98 22,82 2,40 26,4 68,2 104,26
F 26,174 20,90 14,0 / 4,170 56,176 112,182 / 20,92 52,94 84,98
G 108,154 82,180 36,156 5,92 14,28 54,2 96,28 112,82 86,80 60,76
H 18,180 13,90 6,0 / 106,182 99,90 96,0 / 0,84 54,90 114,98
I 42,176 37,90 32,2 / 8,174 42,177 76,180 / 0,0 34,2 70,4
J 78,176 74,80 62,10 34,-14 6,4 0,34 / 30,172 74,177 116,180
K 18,180 13,90 8,0 / 100,180 60,124 16,84 52,66 84,16 112,2
L 26,180 18,90 8,2 8,2 52,5 100,2
M 0,0 14,90 28,178 48,106 70,44 100,112 130,180 134,90 142,0
N 4,0 11,90 18,178 56,86 96,2 106,92 114,184
O 66,178 26,150 4,86 18,22 58,0 102,34 120,104 102,164 66,178 44,160
P 22,176 16,90 10,0 / 2,158 50,180 94,162 96,116 58,84 20,80
Q 66,178 26,150 4,86 18,22 58,0 102,34 120,104 102,164 60,176 / 62,48 92,10 130,-16
R 20,176 15,90 10,0 / 2,158 50,180 92,162 88,118 24,88 58,66 86,16 114,2
S 98,154 74,180 32,168 22,128 58,92 92,56 78,12 36,0 0,26
T 66,174 60,90 54,0 / 0,168 64,176 132,182
U 14,180 6,96 14,26 46,0 84,30 104,104 110,180 106,80 112,0
V 0,180 24,90 48,0 84,92 116,184
W 0,180 14,90 32,0 58,66 82,132 98,64 118,0 146,92 168,184
X 6,178 54,90 102,0 / 108,180 54,90 0,0
Y 2,180 24,130 54,90 / 110,182 56,90 56,90 48,0
Z 8,172 56,176 106,178 54,90 0,2 54,5 110,2
0 46,160 14,128 3,66 18,10 50,4 78,52 82,118 66,154 42,158
1 0,120 24,140 42,162 37,80 32,0
2 6,126 30,158 68,152 76,112 44,56 0,2 44,5 88,3
3 8,140 40,161 74,142 66,106 34,88 70,74 80,36 46,2 0,16
4 50,160 26,104 0,52 48,53 96,58 / 74,140 69,70 65,0
5 84,160 22,156 22,156 12,88 48,98 80,70 74,24 38,0 0,16
6 72,160 32,128 6,68 14,14 46,1 76,30 70,74 38,80 8,50
7 2,154 46,157 88,160 54,82 28,0
8 74,140 48,161 16,142 24,104 62,68 76,30 44,0 8,20 16,62 58,102 74,140
9 76,146 46,160 12,136 8,98 36,86 64,110 78,150 70,76 60,0
. 4,4 8,1 10,6 5,8 4,4
, 14,12 14,-8 0,-34
! 20,182 14,116 9,52 / 4,4 8,1 10,6 5,8 4,4
? 2,146 28,178 66,170 72,130 40,92 32,52 / 27,4 31,1 33,6 28,8 27,4
' 12,186 10,162 2,138
’ 12,186 12,162 0,138
‘ 14,186 2,162 3,138
" 12,186 10,162 3,138 / 40,186 38,162 31,138
“ 14,186 2,162 3,138 / 42,186 30,162 31,138
” 12,186 12,162 0,138 / 40,186 40,162 28,138
- 0,54 28,56 56,60
– 0,54 44,56 88,60
— 0,54 76,55 150,60
: 10,84 14,81 16,86 11,88 10,84 / 4,4 8,1 10,6 5,8 4,4
; 16,84 20,81 22,86 17,88 16,84 / 14,12 14,-8 0,-34
( 48,192 14,136 2,62 12,-4 34,-44
) 12,192 36,146 46,76 30,4 0,-44
/ 76,186 38,84 0,-20
& 108,0 62,62 28,128 42,168 68,152 56,112 12,66 8,20 44,2 82,32 104,82
+ 42,116 40,72 38,28 / 0,70 40,72 82,74
♥ 70,112 48,152 16,152 2,112 26,56 68,0 112,60 138,118 122,156 90,150 70,112
