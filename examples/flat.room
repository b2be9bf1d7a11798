// A hall, a kitchen that opens off it, and a cloakroom behind a wall.
walls 0,0 1200,0 1200,3000 0,3000
walls 1200,0 3600,0 3600,1800 1200,1800
walls 1300,1900 2400,1900 2400,3000 1300,3000
fixture 2000,600 2800,600 2800,1200 2000,1200
start 85,100
