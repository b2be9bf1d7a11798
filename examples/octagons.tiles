// Octagons, with a small square where four of them meet.
joint 4
grout #9a9388
repeat 204,0 0,204

shape octagon 55,0 145,0 200,55 200,145 145,200 55,200 0,145 0,55
shape dot 53.343,0 0,53.343 -53.343,0 0,-53.343

tile octagon at 0,0 color #f3ecdc
tile dot at 202,202 color #1f4e5f
