# Notes

## Open questions about the spec
None.

## Rules that must always hold
1. A completed plan covers every square of my patio exactly once, and no slab lies on a tree pit or
   outside the outline.
2. A plan never uses a slab that I don't have, and the spare list is exactly what's left over.
3. Four slabs never share a corner.
4. No straight seam is longer than my limit.
5. If the patio isn't finished, I'm told so, and every bare square is marked on the plan.
6. At any scale, the picture shows every slab, pit and bare square in its true place and proportion.
7. When I'm told that a stretch is out of step, the figures are true, and no layout of my slabs
   finishes the patio.

## Other rules
- `slab` lines of the same size add up, and 1x2 is the same size as 2x1. A count may be 0.
- A number in the patio file is at most a billion, so that areas can't overflow.
- Blank lines are skipped, except between two rows. A comment on a line of its own there can't be
  indented, since it would look like a blank row.
- Three slabs may meet at the corner of a tree pit.
- Slabs are numbered in reading order of their top left corners.
- There are eight colors, so a ninth size shares one. Each slab is also labeled with its size.
- On a scaled picture, the lines on the lawn are as far apart as the rulers' numbers, and a tree
  shrinks to fit its pit. The red rim lies just outside the bare squares, and never hides a thin pit.
- The spare list's columns are 5, 7, 7 and 7 wide, with a space between. One with a longer entry
  widens to it in every line.
- The relaying line is printed only for a complete plan, and only if relaying removed a pair.
- The search aims for equal numbers of each size, as far as the stock allows.
- Of two unfinished layouts, one that more slabs would finish is shown, even if it has more bare
  squares. Only sizes that the file lists are suggested.
- A slab that's too large for the outline's grid is left out of "can cover at most" and of "covers a
  multiple of". If it's an exception to the second, that says "Every slab that fits".
- The reason that's given is the first that applies of "can cover at most", "covers a multiple of",
  "go in steps of", "No layout" and "gave up".
- A stretch's row or column is numbered as on the rulers, and its figures have no commas. Rows are
  tried from the top, each from the left, and then columns from the left, each from the top.
- "No layout" is said only when every layout was ruled out.
- The plan replaces any file of that name, except the patio file itself.
