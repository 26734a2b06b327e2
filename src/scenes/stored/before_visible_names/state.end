
1168668908 2293 6 2 1905
