
3310409559 4810 18 2 1934
