// Hexagons in three colors, 100 mm from flat to flat.
joint 3
grout #fbf8f1
repeat 154.5,89.201 154.5,-89.201

shape hexagon 0,-57.735 50,-28.868 50,28.868 0,57.735 -50,28.868 -50,-28.868

tile hexagon at 0,0 color #1f6f78
tile hexagon at 103,0 color #8fbcb0
tile hexagon at 206,0 color #e3b65b
