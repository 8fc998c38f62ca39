
4205347630 5313 26 2 1895
