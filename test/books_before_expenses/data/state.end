
2025943727 4159 16 2 2549
