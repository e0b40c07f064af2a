
1976551255 5736 23 2 2550
