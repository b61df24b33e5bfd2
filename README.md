# Patio Without Long Seams

This command plans a patio from the paving slabs that you have. You give it the outline, any tree pits,
and the sizes on your pallets. It finds a random-looking layout in which four corners never meet and
no straight seam is long. It then saves a numbered laying plan as an SVG picture, and prints the list
of spare slabs. If you allow it, slabs are cut to fit the edges and the pits. You can also fix slabs in
place, and have the rest laid around them.

## Running it
Build the program, and give it a patio file and a name for the plan:

    stet build -o tmp/patio
    tmp/patio examples/courtyard.txt tmp/plan.svg

This saves the plan, which you can open in a browser, and prints:

    Complete: 243 squares paved with 84 slabs
    Relaying cut touching pairs of one size from 48 to 2.

    Size    Stock    Laid   Spare
    1x1        24      23       1
    2x1        36      27       9
    2x2        26      19       7
    3x2        20      15       5

The second line says how far clusters of one size were broken up, by laying small patches again.

Add `--seed 2`, or any other number, for a different layout. The same seed repeats the same plan.
To print the plan, name `/dev/stdout` for it. The spare list then goes to standard error.

The exit code is 0 for a complete plan, 1 for an unfinished one, 2 for bad input, and 3 if the
output couldn't be written.

## The patio file
You draw the patio on a grid, whose squares can be of any size, such as an inch or 300 mm.

    seam 6         // the longest straight seam, in grid squares
    slab 1x1 5     // a size in grid squares, and how many you have
    slab 2x1 8
    slab 2x2 4
    outline
    ########..
    ###TT#####
    ##########

After `outline`, each line is a row of the grid: `#` is a square to pave, `T` is a tree pit, and `.`
or a space is outside the patio. A row that's all outside needs a dot, since a blank line between two
rows is refused. `//` begins a comment. Slabs may be turned. A seam runs between slabs, so the edge of
the patio or of a pit isn't one.

### Cutting slabs
A line such as `cut 4`, before `outline`, lets a slab overhang a pit or the outline. Its piece is all
the paving beneath it, and the rest is waste. A piece is in one part, and each of its rows and columns
is one stretch of at least 4. So it may be notched, but has no slivers, slots or holes.

If the same file and seed finish the patio without that line, you get that plan. Otherwise few slabs
are cut, and they're listed after the spare list and under the picture's key:

    Cut 2 slabs, wasting 398 squares:
    Slab 11: 36x24 to 36x18
    Slab 37: 24x24 to 24x17, notched

The second size is the smallest rectangle around the piece.

### Fixing slabs
The line `lay 3x2 at 4,1`, before `outline`, fixes a slab that's 3 columns wide and 2 rows deep, with
its top left square in column 4 and row 1. Both count from 1, as on the plan's rulers. `lay 2x3` is the
same size, turned. Give as many as you like: one for a doorstep, say, or one for each slab that's
already bedded down.

Every plan has them, finished or not. They come out of the stock on the `slab` lines, and are numbered,
drawn and counted like the rest. A fixed slab is never cut, and nothing is cut to fit around it. A `lay`
line is refused if its slab isn't all on paving or isn't in stock, or if with the earlier ones it
overlaps, makes four corners meet or makes a seam too long.

## If the patio isn't finished
You still get a plan. It's headed UNFINISHED, with the reason, and the bare squares are hatched in red.
"No layout" means that every layout that has your fixed slabs was ruled out, including any with cuts
that you allow. The reasons that give figures go by the whole patio and the whole stock.

When more slabs of your sizes would finish the plan, they're suggested in a shopping list, and outlined
where they would go. You're never told to buy a slab for a piece that one of your spares would make in
the same place. A size that's out of step with the rest, such as 17x17 among multiples of 12, may be
left spare so that the plan can be finished.

**Keep that plan if you buy the slabs.** It shows how they finish the patio, and a new run starts afresh.

## The picture
A square is drawn 40 pixels wide. But if every slab that's laid or suggested is over 2 squares each
way, the patio is scaled so that the shortest side is 60 pixels. The rulers then count in steps of
that side, and bare ground has a red rim, so that a thin strip shows. Sawn edges are dashed in blue, and
a piece that's too small for its number has it on a tag, with a line to the piece.

## Limits
### Finding a layout
- The search can miss a layout that exists, and then says that it gave up. In that case the slabs that
  you have may be enough, even if more are suggested.
- Several small pits, such as posts, can make the search give up.
- A round or slanting edge may need `cut 1`, since a piece's tip counts as too narrow.
- A plan doesn't always have the fewest cuts that would do.
- A cut piece that's already bedded down can't be fixed.
- Fixed slabs should be in step with each other. If your sizes go in steps of 12, put their sides a
  multiple of 12 apart, except for a side that's against the edge. Otherwise there's seldom a layout, and
  the search may give up even if there is one, as on two separate areas with a doorstep each.

### Buying slabs
- With cuts and scarce stock, an unfinished plan may come with no shopping list.
- A shopping list finishes the plan that it comes with, but may not be the shortest that would do.
- After you buy the slabs, a new run can still ask for more, even if you fix the first plan's whole
  slabs. That's rare, and has only been seen with cuts. If it happens, buy nothing more, and lay the
  first plan.
- There's a known bug without a `cut` line. If you're short of slabs, and have fixed some but not all of
  a size that's out of step, the program can stop with a panic and no plan. To get one, list only as
  many of that size as you have fixed.

### Time and size
- A garden patio usually takes under a second, even one of 246 by 187 inches with cuts. With small
  slabs, a patio of 500 by 500 squares takes about a minute, and one of 17,000 slabs with cuts takes
  about 40 seconds.
- A search that fails usually gives up after about ten seconds. It takes twice that if a size is out of
  step, or if it's only a few slabs short with cuts.
- A fine grid, such as inches, gives the same plan as a coarse one, if every listed size, fixed slab and
  edge of the outline is in step with the coarse one, and no slab is cut. Otherwise the search for whole
  slabs is slower, and breaks up fewer clusters.
- A tiny or odd size among large ones on a fine grid can make the search take minutes. With `seam 180`,
  ten 1x1 and 40 each of 30x30, 60x30, 60x60 and 90x60, a patio of 601 by 480 took 70 seconds. A `cut`
  line doesn't help, since the search for whole slabs runs to its end first, unless the patio's area or
  a stretch rules them out.
- Memory goes by the rectangle around the outline, at about 55 bytes a square.
- A number in the patio file is at most a billion.

## What's proved, and what's tested
### Proved
These hold for every call that returns. Nothing is proved about panics or running time, and the proofs
stop at the figures, before they're put into words or drawn.
- **A file that's accepted is read truly** (src/file_rules.stet). The patio has just the squares and pits
  that it draws, the stock of each size is the total of its `slab` lines, and the limit is its `seam`
  line's. There's a narrowest cut just when it has a `cut` line, and it's that line's. The fixed slabs
  are just those of its `lay` lines, placed and turned as they say. They're whole, and together keep
  the check's rules. No line between two rows is dropped, unless it starts with `//`.
- **The check** (src/plan.stet) passes a layout if, and only if, it keeps these rules
  (src/rules.stet):
  - No square is paved twice.
  - Without a `cut` line, no slab lies on a tree pit or leaves the outline. With one, a slab that does
    leaves a piece that's in one part. Each of its rows and columns is unbroken, and no shorter than
    the narrowest cut.
  - No size is laid more often than it's in stock.
  - Four slabs never share a corner.
  - No seam is longer than the limit.
  - Each fixed slab is in the layout, whole, in its place and turned as it was given.
- **The bare squares** are exactly those without a slab, and a plan is complete just when there are
  none.
- **The spare list** has each size once, with its stock, the number laid and the difference.
- **The cutting list** has each cut slab that's laid and no other, once and in number order, with its
  true sizes, whether it's notched, and the total waste.
- **"Your slabs can cover at most N"** is the reason just when the slabs that fit in the grid, or with
  a `cut` line all of them, have less area than the patio. N is that area, no layout covers more, and
  so none finishes the patio. The next two reasons are never given with a `cut` line.
- **"Every slab covers a multiple of N"** is, when it's said, true of the slabs in stock that fit and
  not of the patio, and then no layout finishes it.
- **"The slabs that fit go in steps of N"** gives the largest number that divides both sides of every
  slab in stock that fits. The stretch that it names, an unbroken run of `#`, is the first that isn't
  a multiple of N, trying rows and then columns, and no layout finishes the patio. "No layout" and
  "gave up" are never the reason if there's such a stretch and no `cut` line.
- **The shopping list** has each size of the suggested slabs once, with their number, and no other.
- **A spare that would make a piece is found** (src/stand_ins.stet), if it could be turned and placed to
  pave just the same squares, whole or as a cut that's allowed.
- **The rectangles that bare ground is drawn with** (src/blocks.stet) hold exactly the squares that
  they're made from.
- **The scale** makes the shortest side of the slabs that it's given 40 to 80 pixels long. It's 40 pixels
  a square just when that side is 1 or 2, or there are no slabs.

### Checked on every run
The search itself, whose stages are set out in src/search.stet, isn't proved. Its layout goes through
the check before anything is drawn or printed (src/design.stet). So does the plan with any suggested
slabs, which have to finish it, and be of listed sizes that have run out. It's checked too that no spare
would make a suggested piece, and that no laid slab is cut to a plain rectangle of a size that's left
spare. A failure stops the program.

### Only tested
The tests are beside the code in src/, and in the scripts in test/. Those in slow/ are run by hand.
- **The search finds a layout, and "No layout" is true.** It's compared with a separate model that tries
  every layout, on patios of up to 7 by 6, or 6 by 5 with up to three fixed slabs, or 5 by 4 with cuts.
  The cut pieces that it's offered have to be just those that the model allows. On patios of up to 12
  by 12 that are made from a known layout, it has to be offered each of that layout's slabs. Easy patios
  have to be finished even if a few large slabs are listed too (test/purchases.py).
- **The layout is a good one.** Clusters are broken up, the sizes are mixed, few slabs are cut, and the
  better of two unfinished layouts is shown.
- **A plan is repeated** by the same seed, on a finer grid, and with a `cut` line that isn't needed.
- **A few odd slabs don't lose the shopping list** (test/purchases.py).
- **A patio is usually finished once the suggested slabs are bought,** with the laid ones fixed or not
  (test/after_buying.py and slow/buying.py).
- **A good file is accepted,** and a bad one is refused with the right message and line.
- **The printed text and the exit codes are right.** That includes the figures in the relaying line,
  numbering the slabs in reading order, and giving "covers a multiple of" whenever it applies.
- **The picture is true.** test/pictures.py reads the slabs, pits, hatching, outlines, scale, rulers,
  colors and key back out of the SVG, and holds them to the rules, to the patio file and to what was
  printed. test/cut_pictures.py does the same for pieces, sawn edges, tags and the cutting list. Both look
  for each fixed slab.
- **Bare ground is drawn with few rectangles,** so that an unfinished plan in millimeters is under 1 MB
  (test/millimeters.py).
- **The search ends in good time.** test/cut_pictures.py times two patios in inches and one with a
  doorstep, and slow/patience.py times searches that fail.
