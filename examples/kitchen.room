// An L-shaped kitchen, with an island and a boxed-in pipe.
walls 0,0 2400,0 2400,1200 1600,1200 1600,1800 0,1800
fixture 600,600 1200,600 1200,1000 600,1000
fixture -50,-50 150,-50 150,150 -50,150
start 85,100
