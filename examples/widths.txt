// A made-up, all-capitals comic hand, in points.
// Character, regular width, emphasized width.
space 2.6 2.9
A 5.6 6.7
B 5.1 6.1
C 5.2 6.2
D 5.5 6.6
E 4.8 5.8
F 4.6 5.5
G 5.7 6.8
H 5.5 6.6
I 2.2 2.8
J 4.5 5.4
K 5.3 6.3
L 4.3 5.2
M 7.1 8.4
N 5.9 7.0
O 5.9 7.0
P 4.9 5.9
Q 6.1 7.3
R 5.2 6.2
S 4.9 5.9
T 4.9 5.9
U 5.5 6.6
V 5.3 6.3
W 7.6 9.0
X 5.3 6.3
Y 5.0 6.0
Z 5.1 6.1
0 5.0 6.0
1 3.2 3.9
2 5.0 6.0
3 5.0 6.0
4 5.0 6.0
5 5.0 6.0
6 5.0 6.0
7 5.0 6.0
8 5.0 6.0
9 5.0 6.0
. 2.0 2.6
, 2.0 2.6
! 2.4 3.0
? 4.5 5.4
' 1.8 2.4
’ 1.8 2.4
" 3.3 4.1
- 3.1 3.8
… 6.2 7.4
: 2.0 2.6
; 2.1 2.7
( 2.8 3.5
) 2.8 3.5
* 3.6 4.4
