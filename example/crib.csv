applicator,count
pin,1
ring,2
spade,1
