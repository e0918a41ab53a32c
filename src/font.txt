! 0,10 0,3; 0,0.3 0,0
" 0,10 0,7; 2.2,10 2.2,7
# 1.2,0 2.8,10; 4.2,0 5.8,10; 0,3.3 6.5,3.3; 0.5,6.7 7,6.7
$ 2.8,7,2.6,2,20,270 2.8,3,2.8,2,90,-160; 2.8,11 2.8,-1
% 1.7,8,1.7,2,0,360; 7.3,2,1.7,2,0,360; 1.5,0 7.5,10
& 7.5,0 3.2,8,1.9,2,215,-45 3,2.6,3,2.6,130,320 7.2,4.5
' 0,10 0,7
( 4,4,4,8,125,235
) -2.3,4,4,8,55,-55
* 2,10 2,6; 0.2,9 3.8,7; 0.2,7 3.8,9
+ 0,4.5 6,4.5; 3,1.5 3,7.5
, 0.7,0.5 0,-1.8
- 0,4 3.5,4
. 0,0.3 0,0
/ 0,-1 4,10.5
0 3,5,3,5,0,360
1 0,8 2.6,10 2.6,0
2 2.9,7.3,2.8,2.7,165,-40 0,0 6,0
3 2.8,7.6,2.6,2.4,155,-90 2.8,2.6,3,2.6,90,-155
4 4.8,0 4.8,10 0,2.8 6.5,2.8
5 5.4,10 1,10 2.7,3.2,3.2,3.2,128,-148
6 4.3,10 3,3.1,3,3.1,150,510
7 0,10 6,10 1.8,0
8 3,7.7,2.5,2.3,0,360; 3,2.7,3,2.7,0,360
9 1.7,0 3,6.9,3,3.1,-30,330
: 0,0.3 0,0; 0,6.5 0,6.2
; 0.7,0.5 0,-1.8; 0.7,6.5 0.7,6.2
< 6,7.5 0,4.5 6,1.5
= 0,3 6,3; 0,6 6,6
> 0,7.5 6,4.5 0,1.5
? 2.5,7.6,2.5,2.4,170,-70 2.5,4.5 2.5,3; 2.5,0.3 2.5,0
@ 4.7,4.3,2,2.4,0,360 8,3.6,1.3,1.7,180,360 4.7,4.3,4.7,5.4,0,300
A 0,0 4,10 8,0; 1.3,3 6.7,3
B 0,5.3 3.2,7.65,2.4,2.35,-90,90 0,10 0,0 3.5,2.65,2.7,2.65,-90,90 0,5.3
C 4.6,5,4.6,5,48,312
D 0,0 3,5,4.4,5,-90,90 0,10 0,0
E 5.6,10 0,10 0,0 5.6,0; 0,5.2 5,5.2
F 5.4,10 0,10 0,0; 0,5.2 4.8,5.2
G 4.5,5,4.5,5,48,355 5,4.6
H 0,0 0,10; 7,0 7,10; 0,5.2 7,5.2
I 0,0 0,10
J 4.4,10 2.1,2.5,2.3,2.5,0,-155
K 0,0 0,10; 6,10 0,4; 1.8,5.8 6.4,0
L 0,10 0,0 5.2,0
M 0,0 0,10 4.4,1.5 8.8,10 8.8,0
N 0,0 0,10 7,0 7,10
O 4.5,5,4.5,5,0,360
P 0,0 0,10 3.2,7.2,2.8,2.8,90,-90 0,4.4
Q 4.5,5,4.5,5,0,360; 5.4,2.8 9,-0.6
R 0,0 0,10 3.2,7.3,2.7,2.7,90,-90 0,4.6; 3,4.6 6.2,0
S 3,7.6,2.8,2.4,25,255 3,2.6,3,2.6,75,-160
T 0,10 7,10; 3.5,10 3.5,0
U 0,10 3.5,3.5,3.5,3.5,180,360 7,10
V 0,10 3.8,0 7.6,10
W 0,10 2.8,0 5.6,9.5 8.4,0 11.2,10
X 0,0 7,10; 0,10 7,0
Y 0,10 3.6,4.4 7.2,10; 3.6,4.4 3.6,0
Z 0.2,10 6.6,10 0,0 6.8,0
[ 2.2,10.5 0,10.5 0,-2.5 2.2,-2.5
\ 0,10.5 4,-1
] 0,10.5 2.2,10.5 2.2,-2.5 0,-2.5
^ 0,6.5 2.5,10 5,6.5
_ 0,-2 6,-2
` 0,10.5 1.6,8.5
a 2.9,3.5,2.9,3.5,0,360; 5.8,7 5.8,0
b 0,10.4 0,0; 2.9,3.5,2.9,3.5,0,360
c 3.1,3.5,3.1,3.5,50,310
d 2.9,3.5,2.9,3.5,0,360; 5.8,10.4 5.8,0
e 0,3.7 2.9,3.5,2.9,3.5,3,320
f 3.2,8.4,1.9,2,70,180 1.3,0; 0,7 3.5,7
g 2.9,3.5,2.9,3.5,0,360; 5.8,7 3,-0.4,2.8,2.7,0,-150
h 0,10.4 0,0; 2.6,4.4,2.6,2.6,180,0 5.2,0
i 0,0 0,7; 0,9.7 0,10
j 1.5,7 0,-1.3,1.5,1.7,0,-90; 1.5,9.7 1.5,10
k 0,10.4 0,0; 4.5,7 0,2.7; 1.5,4.1 4.9,0
l 0,10.4 0,0
m 0,7 0,0; 2.2,4.7,2.2,2.3,180,0 4.4,0; 6.6,4.7,2.2,2.3,180,0 8.8,0
n 0,7 0,0; 2.6,4.4,2.6,2.6,180,0 5.2,0
o 3.1,3.5,3.1,3.5,0,360
p 0,7 0,-3; 2.9,3.5,2.9,3.5,0,360
q 2.9,3.5,2.9,3.5,0,360; 5.8,7 5.8,-3
r 0,7 0,0; 2.7,4.2,2.7,2.8,180,80
s 2.3,5.3,2.1,1.7,25,255 2.3,1.8,2.3,1.8,75,-160
t 1.3,9.2 3,1.7,1.7,1.7,180,285; 0,7 3.5,7
u 0,7 2.6,2.6,2.6,2.6,180,360; 5.2,7 5.2,0
v 0,7 2.8,0 5.6,7
w 0,7 2.1,0 4.3,6.7 6.5,0 8.6,7
x 0,0 5.2,7; 0,7 5.2,0
y 0,7 2.9,0; 5.6,7 1.7,-3
z 0.2,7 5,7 0,0 5.2,0
{ 3,10.5 1.5,9.8 1.5,5 0,4 1.5,3 1.5,-1.8 3,-2.5
| 0,10.5 0,-2.5
} 0,10.5 1.5,9.8 1.5,5 3,4 1.5,3 1.5,-1.8 0,-2.5
~ 1.5,4.5,1.5,1,180,0 4.5,4.5,1.5,1,180,360
° 1.7,8.3,1.7,1.7,0,360
� 0,0 0,10 6,10 6,0 0,0
