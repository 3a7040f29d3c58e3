
3291832470 5115 14 2 2618
