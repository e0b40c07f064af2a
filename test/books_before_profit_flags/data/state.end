
3871762763 6704 21 2 3172
