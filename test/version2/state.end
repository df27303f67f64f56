
1411565586 7892 17 2 4660
