# Reviews

## 2027-01-08, after fixed slabs (1587ef5)

### What was tried
- About 7,600 random patios of up to 42 by 36, with and without `cut` and `lay`. Each plan was read back
  out of its picture and held to the rules, each refusal to the line that it should blame, and "No
  layout" to a separate search where that could finish. There was no panic and no wrong answer.
- About 1,000 finished garden patios (L, U, oval, pits, two areas), run again with some of their whole
  slabs fixed: all finished. 444 unfinished ones, run again with their whole slabs fixed and the
  suggested ones bought: 3 didn't (bug 2).
- The ticket's doorstep patio on 8 seeds, and with that slab in 40 places: all finished in under a second.
- Doorsteps of odd sizes and in recesses, grids in centimeters and millimeters, a path 100,000 long,
  36 sizes, sides of a billion, and a fine grid against a coarse one.
- Links to the patio file, the plan sent onto it, piping, a full disk, CRLF, UTF-16, and a file given
  twice over or cut short.

### Bugs
**1. One large slab among small ones stops an easy patio from being finished, and I'm told to buy more of
it.** This is the ticket's "large slab centered on my back door", when the rest is small pavers.

    seam 12
    slab 1x1 1000
    slab 2x1 1000
    slab 2x2 1000
    slab 9x6 1
    lay 9x6 at 11,1
    outline

and then 45 rows of 60 `#`.
- Right: a complete plan. One exists with over 600 of each small size spare: given as 1,120 `lay` lines,
  the program accepts it as complete. Without the two 9x6 lines, the patio is finished in 0.4 s.
- Seen: after 16 s, exit 1, "UNFINISHED: 324 of 2,700 squares left bare", "The search gave up" and
  "More slabs would finish this plan: 6 of 9x6.", with over 650 of each small size spare. Seed 2 asks for 5.
  README.md allows a miss on a hard patio, but this one isn't, and the advice costs money.

It needs no `lay` line. Without it, the same file asks for 2 of 9x6. It happens with cuts too. These are on
187 rows of 246 `#`, with `seam 48` and `cut 2`:
- 400 each of 6x6, 12x6 and 12x12 finish it in 0.5 s. Add `slab 36x24 1`, and it's unfinished and asks for
  2 more. Add `slab 36x24 0` instead, and it asks for 3. The first plan is right for all three files.
- 5000 each of 6x6 and 9x6, `slab 36x24 1` and `lay 36x24 at 106,1`: 42,150 of 46,002 squares are left
  bare, no 9x6 is laid, and it asks for 59 of 36x24. Seeds 2 to 4 finish it with what's in stock.

For whoever fixes it: the ticket's "without a `lay` line, every plan and report stays as it is" is rule 12
in NOTES.md, and some of these files have none.

**2. I buy just what was suggested and fix the slabs that were laid, and I'm told to buy more.** It's rare,
and was only seen with cuts. The outline is 175 rows of 75 `#`, with three pits: columns 63 to 75 of rows
37 to 52, columns 47 to 68 of rows 83 to 104, and columns 72 to 75 of rows 141 to 155. With `seam 72`,
`cut 4` and 7 each of 12x12, 24x12, 24x24 and 36x24, it says "More slabs would finish this plan: 4 of
12x12, 3 of 24x12." Raise those two counts to 11 and 10, and fix that plan's nine whole slabs:

    lay 24x24 at 24,12
    lay 12x12 at 48,12
    lay 24x12 at 12,36
    lay 12x24 at 36,36
    lay 12x12 at 24,48
    lay 12x12 at 48,105
    lay 12x24 at 48,117
    lay 24x12 at 12,120
    lay 24x24 at 24,132

- Right: a complete plan. The first run drew one, and the ticket asks for "a plan that carries on from them".
- Seen: exit 1, "UNFINISHED: 132 of 12,373 squares left bare", "The search gave up" and "More slabs would
  finish this plan: 1 of 12x12." Seeds 2 to 4 don't finish it either.

### For the owner to decide
README.md or NOTES.md allows each of these, but they could hurt.
- **A cut piece that's already bedded down can't be fixed,** so a plan that carries on may put something
  else in its place.
- **Two separate areas with a doorstep each may not be finished.** Take 150 rows of 130 `#`, 30 `.` and
  140 `#`, with `seam 72`, `cut 4`, 40 each of the ticket's four sizes, `lay 36x24 at 41,1` and
  `lay 36x24 at 202,1`. It gives up with 1,408 squares bare, though each area alone is finished with half
  of that stock.
- **When a fixed slab is the trouble, the advice doesn't say so.** On the ticket's patio, a doorstep of
  42x24, or a second door that's out of step with the first, gets "Try another seed, longer seams, narrower
  cuts, or more sizes". So, less the seed, does a doorstep that's longer than the seam limit, or 2 rows from
  the edge with `cut 4`. None suggests moving or changing that slab.
- **A few tiny slabs slow it down.** Ten 1x1 take the ticket's patio from 0.3 s to 10 s.

## 2027-01-08, a second look (e87f7c4)
The program is the same as above, so those two bugs are still open. Below, "the pack" is 12x12, 24x12,
24x24 and 36x24, and a patio has `seam 72` and `cut 4` unless it says otherwise.

### What was tried
- The shopping list: 240 patios with short or barely enough stock, run again after buying, and 130 with
  barely enough and one more size. Also counts of 0, and sizes such as 29x29 and 60x29 among 60x60.
- 940 fine-grid patios with oval, sloping or wavy edges and round pits, many with a fixed slab, read back
  out of their pictures. There was no panic and no broken rule. In 45, the tests' reader couldn't follow
  the outline of a suggested piece, so only the cover, the joints and that outline's corners were checked.
- Rule 12, against a build of a50558a: 200 patios had the same report and picture, byte for byte.
- 150 patios with a fixed slab, on a coarse grid and on a shifted fine one: the answer was always the same.
- Looking at plans in Chromium. Also tabs, old line endings, mistyped lines, and odd names for the plan.

### Bugs
A fix for 1 or 2 would change plans that have no `lay` line, which meets rule 12 in NOTES.md.

**1. When I'm short of slabs, one odd slab on the list costs me the shopping list, and gives a plan that
can't be carried on.** Take 187 rows of 246 `#`, 20 each of the pack, and `slab 17x17 1`.
- Right: a plan that more slabs would finish, and the list of them. README.md promises that list, and
  NOTES.md prefers such a plan. Without the 17x17 line I get one: "More slabs would finish this plan: 14 of
  12x12, 15 of 24x12, 5 of 24x24, 2 of 36x24." It's just as good with the 17x17 left spare.
- Seen: "UNFINISHED: 10,104 of 46,002 squares left bare", "Your slabs can cover at most 37,729 squares.",
  and no list. The slabs are scattered out of step, around closed gaps 1 or 2 squares wide that no slab
  could fill, as between slabs 26 and 22. Nothing warns me not to lay it.

Seeds 2 to 5 do the same, and so does one 23x11 or one 30x20 in place of the 17x17. It needs no `cut` line:
try 192 rows of 240 `#`, with 20 each of the pack and `slab 23x11 1`.

**2. I'm told to buy a slab for a piece that one of my spare slabs would make.** Take 127 rows of 144 `#`,
10 each of the pack, and `slab 24x8 4`.
- Right: a complete plan. The only gap is 24 by 7, at the bottom edge from column 61, and the spare 24x24
  can be cut to just that. With the plan's 38 whole slabs as `lay` lines, the program finishes it in 0.1 s.
- Seen: exit 1, "UNFINISHED: 168 of 18,288 squares left bare", "The search gave up" and "More slabs would
  finish this plan: 1 of 24x8.", above a spare list that has the 24x24.

On 103 rows of 249 `#`, with 14 each of the pack and `slab 24x11 10`, it asks for 3 of 24x12 to cut into
24x7 strips along the bottom edge, while all ten 24x11 are spare. Of the 64 shopping lists from those 130
patios, 14 had such a piece. README.md allows the search to miss a layout, but here it's the plan that's
shown, and no other slab has to move.

**3. An unfinished plan in millimeters is too large to open.** Take 2,470 rows of 3,130 `#`, `seam 1800`,
`cut 100`, and 3 each of 300x300, 600x300, 600x600 and 900x600.
- Right: a picture of a few dozen slabs that opens at once, since SPEC.md says that the unfinished area is
  shown plainly.
- Seen: the report is right, but the SVG is 284 MB, and Chromium hadn't drawn it after 400 s.

In centimeters it's only slow: 600 rows of 800 `#`, `seam 180`, `cut 10` and 5 each of 30x30, 60x30, 60x60
and 90x60 give 25 MB, which took 23 s to draw.

### For the owner to decide
- **A round or slanting edge may need `cut 1`.** A piece's tip counts as a stretch that's too short. With
  60 each of the pack, a circle 180 across isn't finished with `cut 2` or `cut 4` on seeds 1 to 4. Nor, on
  seed 1, is 246 by 187 with a corner taken off at 45 degrees, 60 along each side. Both are finished at
  once with `cut 1`, but that allows slivers everywhere. The advice begins "Try another seed".
- **Buying what's suggested may not be enough, even with no `lay` line.** This widens the first review's
  bug 2: it happened after 4 of 179 lists, all with cuts. Take 58 rows of 59 `.` and 19 `#`, and then 26 rows
  of 78 `#`, with `seam 36`, `cut 2`, 8 of 12x12, 8 of 18x12 and 2 of 18x18. It asks for 1 of 12x12, and
  with 9 of them it asks for another.
- **Four pergola posts stop a patio.** On 246 by 187 with 60 each of the pack, and 4 by 4 pits from columns
  41 and 144 and rows 31 and 134, it gives up with 384 squares bare. I don't know that a layout exists,
  but the advice doesn't point at the posts.
- **A round tree pit is drawn as a row of trees,** 23 of them in a pit 40 across. Its soil has the right
  shape.
