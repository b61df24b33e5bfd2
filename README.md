# Patio Without Long Seams

Arranges rectangular paving slabs into a random-looking patio with no four-corner joints and no long
straight seams. It fills the outline by backtracking, relays small patches to break up clusters of
one size, saves a numbered SVG laying plan, and prints the list of spare slabs.

## Running it
    stet build -o tmp/patio
    tmp/patio examples/courtyard.txt tmp/plan.svg

This prints:

    Complete: 243 squares paved with 84 slabs
    Relaying cut touching pairs of one size from 48 to 2.

    Size    Stock    Laid   Spare
    1x1        24      23       1
    2x1        36      27       9
    2x2        26      19       7
    3x2        20      15       5

Add `--seed 2`, or any other number, for a different layout. The same seed repeats the same plan.

If the search fails, you still get a plan. It's headed UNFINISHED, with the reason, and the bare
squares are hatched in red. When more slabs would finish it, they're listed, and outlined where they
would go.

The exit code is 0 for a complete plan, 1 for an unfinished one, 2 for bad input, and 3 if the
output couldn't be written.

A garden patio usually takes under a second, and a search that fails gives up after about ten. A
patio of 500 by 500 squares takes about a minute.

## The patio file
    seam 6         // the longest straight seam, in grid squares
    slab 1x1 5     // a size in grid squares, and how many you have
    slab 2x1 8
    slab 2x2 4
    outline
    ########..
    ###TT#####
    ##########

After `outline`, each line is a row of the grid: `#` is a square to pave, `T` is a tree pit, and `.`
or a space is outside the patio. `//` begins a comment. Slabs may be turned, and are never cut. A
seam runs between slabs, so the edge of the patio or of a pit isn't one.

## What's proved, and what's tested
The search itself isn't proved. Its layout is **checked on every run**, before anything is drawn or
printed, and a layout that failed would stop the program. That check (src/plan.stet) is **proved** to
pass only layouts that keep these rules (src/rules.stet):
- No slab overlaps another, lies on a tree pit or leaves the outline.
- The squares listed as bare are exactly those without a slab, and a plan is complete only if there
  are none.
- For each size, the slabs laid and the spares add up to the stock, so the stock isn't exceeded.
- Four slabs never share a corner.
- No seam is longer than the limit.

A plan with the suggested extra slabs goes through the same check.

The rest is **only tested**: reading the file, that the search finds a layout and the check accepts
it, the reason given for a failure, breaking up clusters, and that the picture and the printed list
match the checked plan. On small patios the search is compared with trying every layout. On larger
ones it can miss a layout that exists, and then says that it gave up.
