
1197562369 22499 40 2 5384
