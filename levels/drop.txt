a.S....###
#####..###
#####..###
#####..###
#####..A.E
