
3470825629 14146 23 2 4528
