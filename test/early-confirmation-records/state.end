
1465681370 2482 9 2 2072
