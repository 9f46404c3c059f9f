# Addition modulo 4
0 1 2 3
1 2 3 0
2 3 0 1
3 0 1 2

# Exclusive or on two bits
0 1 2 3
1 0 3 2
2 3 0 1
3 2 1 0

# Multiplication modulo 5, with 1 to 4 written as 0 to 3
0 1 2 3
1 3 0 2
2 0 3 1
3 2 1 0
