
2295001689 4654 11 2 2143
