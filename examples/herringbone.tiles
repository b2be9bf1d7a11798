// Bricks in a herringbone, laid on the diagonal.
joint 5
grout #e8dfd0
repeat 0,106.066 318.198,0

shape brick 2.5,2.5 222.5,2.5 222.5,72.5 2.5,72.5

tile brick at 0,0 turn 45 color #b5573a
tile brick at 106.066,212.132 turn -45 color #cf7d54
