reel,color,gauge,length_mm
R1,red,0.5,4000
R2,red,0.5,2500
B1,black,1.0,2000
