
1886503521 15037 12 3 9854
