# Reviews

## 2027-01-08, after fixed slabs (1587ef5)

### What was tried
- About 7,600 random patios of up to 42 by 36, with and without `cut` and `lay`. Each plan was read back
  out of its picture and held to the rules, each refusal to the line that it should blame, and "No
  layout" to a separate search where that could finish. There was no panic and no wrong answer.
- About 1,000 finished garden patios (L, U, oval, pits, two areas), run again with some of their whole
  slabs fixed: all finished. 444 unfinished ones, run again with their whole slabs fixed and the
  suggested ones bought: 3 didn't (bug 2).
- The ticket's doorstep patio on 8 seeds, and with that slab in 40 places: all finished in under a second.
- Doorsteps of odd sizes and in recesses, grids in centimeters and millimeters, a path 100,000 long,
  36 sizes, sides of a billion, and a fine grid against a coarse one.
- Links to the patio file, the plan sent onto it, piping, a full disk, CRLF, UTF-16, and a file given
  twice over or cut short.

### Bugs
**1. One large slab among small ones stops an easy patio from being finished, and I'm told to buy more of
it.** This is the ticket's "large slab centered on my back door", when the rest is small pavers.

    seam 12
    slab 1x1 1000
    slab 2x1 1000
    slab 2x2 1000
    slab 9x6 1
    lay 9x6 at 11,1
    outline

and then 45 rows of 60 `#`.
- Right: a complete plan. One exists with over 600 of each small size spare: given as 1,120 `lay` lines,
  the program accepts it as complete. Without the two 9x6 lines, the patio is finished in 0.4 s.
- Seen: after 16 s, exit 1, "UNFINISHED: 324 of 2,700 squares left bare", "The search gave up" and
  "More slabs would finish this plan: 6 of 9x6.", with over 650 of each small size spare. Seed 2 asks for 5.
  README.md allows a miss on a hard patio, but this one isn't, and the advice costs money.

It needs no `lay` line. Without it, the same file asks for 2 of 9x6. It happens with cuts too. These are on
187 rows of 246 `#`, with `seam 48` and `cut 2`:
- 400 each of 6x6, 12x6 and 12x12 finish it in 0.5 s. Add `slab 36x24 1`, and it's unfinished and asks for
  2 more. Add `slab 36x24 0` instead, and it asks for 3. The first plan is right for all three files.
- 5000 each of 6x6 and 9x6, `slab 36x24 1` and `lay 36x24 at 106,1`: 42,150 of 46,002 squares are left
  bare, no 9x6 is laid, and it asks for 59 of 36x24. Seeds 2 to 4 finish it with what's in stock.

For whoever fixes it: the ticket's "without a `lay` line, every plan and report stays as it is" is rule 12
in NOTES.md, and some of these files have none.

**2. I buy just what was suggested and fix the slabs that were laid, and I'm told to buy more.** It's rare,
and was only seen with cuts. The outline is 175 rows of 75 `#`, with three pits: columns 63 to 75 of rows
37 to 52, columns 47 to 68 of rows 83 to 104, and columns 72 to 75 of rows 141 to 155. With `seam 72`,
`cut 4` and 7 each of 12x12, 24x12, 24x24 and 36x24, it says "More slabs would finish this plan: 4 of
12x12, 3 of 24x12." Raise those two counts to 11 and 10, and fix that plan's nine whole slabs:

    lay 24x24 at 24,12
    lay 12x12 at 48,12
    lay 24x12 at 12,36
    lay 12x24 at 36,36
    lay 12x12 at 24,48
    lay 12x12 at 48,105
    lay 12x24 at 48,117
    lay 24x12 at 12,120
    lay 24x24 at 24,132

- Right: a complete plan. The first run drew one, and the ticket asks for "a plan that carries on from them".
- Seen: exit 1, "UNFINISHED: 132 of 12,373 squares left bare", "The search gave up" and "More slabs would
  finish this plan: 1 of 12x12." Seeds 2 to 4 don't finish it either.

### For the owner to decide
README.md or NOTES.md allows each of these, but they could hurt.
- **A cut piece that's already bedded down can't be fixed,** so a plan that carries on may put something
  else in its place.
- **Two separate areas with a doorstep each may not be finished.** Take 150 rows of 130 `#`, 30 `.` and
  140 `#`, with `seam 72`, `cut 4`, 40 each of the ticket's four sizes, `lay 36x24 at 41,1` and
  `lay 36x24 at 202,1`. It gives up with 1,408 squares bare, though each area alone is finished with half
  of that stock.
- **When a fixed slab is the trouble, the advice doesn't say so.** On the ticket's patio, a doorstep of
  42x24, or a second door that's out of step with the first, gets "Try another seed, longer seams, narrower
  cuts, or more sizes". So, less the seed, does a doorstep that's longer than the seam limit, or 2 rows from
  the edge with `cut 4`. None suggests moving or changing that slab.
- **A few tiny slabs slow it down.** Ten 1x1 take the ticket's patio from 0.3 s to 10 s.
