# Notes

## Open questions about the spec
- Is a `lay` line bad input if its slab can lie there, but nothing could then be laid beside it, as
  when its side is longer than the seam limit? It's taken not to be: the plan is unfinished, has that
  slab, and says "No layout".

## Rules that must always hold
1. A completed plan covers every square of my patio exactly once, and nothing is laid on a tree pit
   or outside the outline. A slab may overhang them only if I give a `cut` line.
2. A plan never uses a slab that I don't have, and the spare list is exactly what's left over.
3. Four slabs never share a corner.
4. No straight seam is longer than my limit.
5. If the patio isn't finished, I'm told so, and exactly the bare squares are marked on the plan.
6. At any scale, the picture shows every slab, pit and bare square in its true place and proportion.
7. When I'm told that a stretch is out of step, the figures are true, and no layout of my slabs
   finishes the patio.
8. Every piece is exactly what's left of one slab once its overhang is sawn off. It's in one part,
   with no slot or hole, and no stretch shorter than my narrowest cut.
9. The cutting list has every cut slab that's laid and no other, with true sizes and waste.
10. Rules 1 to 6 hold with cuts too, judged on the pieces as they lie.
11. Every plan, finished or not, has each of my fixed slabs laid whole, just where I put it and turned
    as I gave it. No other slab overhangs it.
12. I'm never told to buy a slab for a piece that one of my spares would make in the same place.

## Other rules
- `slab` lines of the same size add up, and 1x2 is the same size as 2x1. A count may be 0.
- A number in the patio file is at most a billion, so that areas can't overflow.
- Blank lines are skipped, except between two rows. A comment on a line of its own there can't be
  indented, since it would look like a blank row.
- A `lay` line can't be followed if its slab isn't all on paving, or if with those of the `lay` lines
  above it, it overlaps, exceeds the stock, or makes four corners meet or a seam too long. The first
  such line is reported, once the rest of the file is found to be good.
- Fixed slabs come out of the stock, so they're never the ones that I'm told to buy. They count in the
  touching pairs, even where both are fixed.
- Three slabs may meet at the corner of a tree pit.
- Slabs are numbered in reading order of their first paved squares.
- If the same file and seed finish the patio without the `cut` line, that's the plan.
- No slab is cut to a plain rectangle of a size that's left spare.
- A piece counts as one slab of its uncut size in the headline, spare list, touching pairs, colors
  and scale, however large that is. A suggested piece is listed by that size too, and isn't on the
  cutting list.
- With a `cut` line, a spare is cut for any piece of a size that has run short, whatever the waste, if that saves buying a
  slab.
- One cut fewer is worth more waste, so a 36x24 may be cut to a strip of 36x6.
- A cut slab lies flush with a side of its piece where it can, so that fewer edges are sawn.
- There are eight colors, so a ninth size shares one. Each slab is also labeled with its size, unless
  it's a piece that has no room for that.
- The key explains the mark for a sawn edge only if a laid slab is cut. Suggested pieces have no marks.
- On a scaled picture, the lines on the lawn are as far apart as the rulers' numbers, and a tree
  shrinks to fit its pit. The red rim lies just outside the bare squares, and never hides a thin pit.
- The spare list's columns are 5, 7, 7 and 7 wide, with a space between. One with a longer entry
  widens to it in every line.
- The relaying line is printed only for a complete plan, and only if relaying removed a pair.
- The search aims for equal numbers of each size, as far as the stock allows. It may leave out
  sizes that are out of step with the rest.
- Of two unfinished layouts, one that more slabs would finish is shown, even if it has more bare
  squares. Only sizes that the file lists are suggested.
- A shopping list finishes the plan that it comes with, but may not be the shortest that would do.
- A scarce size that's far larger than the rest is laid while it lasts. If the rest could do most of the
  paving, more of it is suggested only when no plan is found that more of the rest would finish.
- Without a `cut` line, a slab that's too large for the outline's grid is left out of "can cover at
  most" and of "covers a multiple of". If it's an exception to the second, that says "Every slab that
  fits".
- With one, "can cover at most" counts every slab at its full area, and "covers a multiple of" and
  "go in steps of" are never given.
- The reason that's given is the first that applies of "can cover at most", "covers a multiple of",
  "go in steps of", "No layout" and "gave up".
- A stretch's row or column is numbered as on the rulers, and its figures have no commas. Rows are
  tried from the top, each from the left, and then columns from the left, each from the top.
- "No layout" is said only when every layout that has my fixed slabs was ruled out, including any with
  cuts that I allow. The three reasons before it go by the whole patio and the whole stock.
- The plan replaces any file of that name, except the patio file itself.
