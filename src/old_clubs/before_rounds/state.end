
4143782046 14775 26 2 4684
