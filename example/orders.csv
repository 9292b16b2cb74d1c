order,color,gauge,length_mm,left_applicator,right_applicator
door,red,0.5,1800,ring,spade
door,black,1.0,1200,ring,ring
door,red,0.5,1800,ring,spade
dash,red,0.5,900,ring,spade
dash,red,0.5,600,pin,spade
dash,black,1.0,1200,ring,ring
dash,green,0.5,400,pin,spade
