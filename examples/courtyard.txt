// An L-shaped courtyard with two trees. One square is 300 mm.
seam 6
slab 1x1 24
slab 2x1 36
slab 2x2 26
slab 3x2 20
outline
##############........
##############........
###TT#########........
###TT#########........
##############........
######################
######################
######################
################TTT###
################TTT###
..##############TTT###
..####################
...###################
.....#################
