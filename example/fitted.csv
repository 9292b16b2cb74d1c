machine,left_applicator,right_applicator
1,ring,spade
2,none,pin
