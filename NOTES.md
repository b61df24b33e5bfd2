# Notes

## Rules that must always hold
1. A completed plan covers every square of my patio exactly once. Nothing is laid on a tree pit or
   outside the outline, and a slab may overhang them, to be sawn off, only if I give a `cut` line.
2. A plan never uses a slab that I don't have, whole or cut, and the spare list is exactly what's left
   over.
3. Four slabs or cut pieces never share a corner.
4. No straight seam between slabs or cut pieces is longer than my limit.
5. If the patio isn't finished, I'm told so, and exactly the bare squares are marked on the plan.
6. At any scale, the picture shows every slab, cut piece, pit and bare square in its true place and
   proportion.
7. When I'm told that a stretch is out of step, the figures are true, and no layout of my slabs
   finishes the patio.
8. Every piece is exactly what's left of one slab once its overhang is sawn off. It's in one part,
   with no slot or hole, and no stretch shorter than my narrowest cut.
9. The cutting list has every cut slab that's laid and no other, with true sizes and waste.
10. Every plan, finished or not, has each of my fixed slabs laid whole, just where I put it and turned
    as I gave it. No other slab overhangs it.
11. I'm never told to buy a slab for a piece that one of my spares would make in the same place, however
    much of that spare would be wasted.

## Other rules
### The patio file
- `slab` lines of the same size add up, and 1x2 is the same size as 2x1. A count may be 0.
- A comment on a line of its own between two rows can't be indented, since it would look like a blank
  row.
- Of the `lay` lines that can't be followed, the first is reported, once the rest of the file is found
  to be good.
- A `lay` line is accepted if its slab can lie there, even if nothing could then be laid beside it, as
  when its side is longer than the seam limit. The plan is unfinished, has that slab, and says "No
  layout".

### The layout
- Three slabs may meet at the corner of a tree pit.
- The search aims for equal numbers of each size, as far as the stock allows.
- One cut fewer is worth more waste, so a 36x24 may be cut to a strip of 36x6.
- A cut slab lies flush with a side of its piece where it can, so that fewer edges are sawn.
- Of two unfinished layouts, one that more slabs would finish is shown, even if it has more bare
  squares.
- A scarce size that's far larger than the rest is laid while it lasts. If the rest could do most of the
  paving, more of it is suggested only when no plan is found that more of the rest would finish.

### The report
- A piece counts as one slab of its uncut size, however large that is, in the headline, spare list,
  shopping list, touching pairs, colors and scale.
- The relaying line is printed only for a complete plan, and only if relaying removed a pair. Fixed
  slabs count in its touching pairs, even where both are fixed.
- The spare list's columns are 5, 7, 7 and 7 wide, with a space between. One with a longer entry
  widens to it in every line.
- The reason that's given is the first that applies of "can cover at most", "covers a multiple of",
  "go in steps of", "No layout" and "gave up".
- "Every slab covers a multiple of" becomes "Every slab that fits covers a multiple of" if a slab that's
  too large for the outline's grid is an exception.
- A stretch's row or column is numbered as on the rulers, and its figures have no commas. Rows are
  tried from the top, each from the left, and then columns from the left, each from the top.

### The picture
- Slabs are numbered in reading order of their first paved squares.
- There are eight colors, so a ninth size shares one. Each slab is also labeled with its size, unless
  it's a piece that has no room for that.
- The key explains the mark for a sawn edge only if a laid slab is cut. Suggested pieces have no marks.
- On a scaled picture, the lines on the lawn are as far apart as the rulers' numbers, and a tree
  shrinks to fit its pit. The red rim lies just outside the bare squares, and never hides a thin pit.
- The plan replaces any file of that name, except the patio file itself.
