
1667807408 10554 28 2 6123
