
1378071953 18997 25 2 5659
