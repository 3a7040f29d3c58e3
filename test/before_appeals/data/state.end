
3434982076 4426 13 2 2267
