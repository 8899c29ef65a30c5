P2
# The 0s are scratches.
10 3
9
5 0 0 5 6 0 0 7 8 9
5 0 0 5 6 0 0 7 8 9
0 5 5 0 6 6 7 7 0 9
