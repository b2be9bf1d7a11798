// Tumbling blocks: one rhombus, turned three ways about the point where the joints meet.
joint 2
grout #d8d4cc
repeat 173.205,0 86.603,150

shape rhombus 0,-1.155 -84.603,-50 0,-98.845 84.603,-50

tile rhombus at 0,0 color #f1ede4
tile rhombus at 0,0 turn 120 color #2f3b4a
tile rhombus at 0,0 turn 240 color #8796a5
