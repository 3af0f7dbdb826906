// Uncontracted English braille, after Unified English Braille (UEB).
// Each line has a character and its dots. A hyphen starts another cell.

capital 6
number 3456
letter 56

a 1
b 12
c 14
d 145
e 15
f 124
g 1245
h 125
i 24
j 245
k 13
l 123
m 134
n 1345
o 135
p 1234
q 12345
r 1235
s 234
t 2345
u 136
v 1236
w 2456
x 1346
y 13456
z 1356

1 1
2 12
3 14
4 145
5 15
6 124
7 1245
8 125
9 24
0 245

, 2
. 256
; 23
: 25
! 235
? 236
' 3
’ 3
‘ 6-236
" 6-2356
“ 236
” 356
- 36
– 6-36
— 6-36
( 5-126
) 5-345
[ 46-126
] 46-345
/ 456-34
& 4-12346
@ 4-1
# 456-1456
% 46-356
+ 5-235
= 5-2356
* 5-35
$ 4-234
£ 4-123
€ 4-15
§ 45-234
¶ 45-1234
é 45-34-15
