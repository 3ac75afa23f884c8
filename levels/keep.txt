; The pit is a row too deep, and the cellar has no door.
..............................................
....................*.........................
..............................................
...................===........................
..............................................
.......*.......===..............*.............
...........................................E..
.S...........................#################
######....################...####.....########
######....################...####..*..########
##########################...#################
##########################.*.#################
##############################################
