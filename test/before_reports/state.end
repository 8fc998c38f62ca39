
2419404356 3460 22 2 1410
