
1064181884 18961 34 2 4935
