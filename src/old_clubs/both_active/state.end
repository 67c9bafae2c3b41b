
2125773355 13502 22 2 4528
