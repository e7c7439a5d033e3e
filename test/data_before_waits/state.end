
184578870 7644 8 2 3071
