# Patio Without Long Seams

Arranges rectangular paving slabs into a random-looking patio with no four-corner joints and no long
straight seams.

## The patio file
    seam 6         // the longest straight seam, in grid squares
    slab 2x1 20    // a size in grid squares, and how many you have
    slab 2x2 12
    outline
    ########..
    ###TT#####
    ##########

After `outline`, each line is a row of the grid: `#` is a square to pave, `T` is a tree pit, and `.`
or a space is outside the patio. `//` begins a comment.
