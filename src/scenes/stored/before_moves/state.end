
1016521230 6735 17 2 2367
