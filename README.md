# Patio Without Long Seams

Arranges rectangular paving slabs into a random-looking patio with no four-corner joints and no long
straight seams. It fills the outline by backtracking, relays small patches to break up clusters of
one size, saves a numbered SVG laying plan, and prints the list of spare slabs. If you allow it, slabs
are cut to fit the edges and the tree pits. You can fix slabs in place, and have the rest laid around them.

## Running it
    stet build -o tmp/patio
    tmp/patio examples/courtyard.txt tmp/plan.svg

This prints:

    Complete: 243 squares paved with 84 slabs
    Relaying cut touching pairs of one size from 48 to 2.

    Size    Stock    Laid   Spare
    1x1        24      23       1
    2x1        36      27       9
    2x2        26      19       7
    3x2        20      15       5

Add `--seed 2`, or any other number, for a different layout. The same seed repeats the same plan.
To print the plan, name `/dev/stdout` for it. The spare list then goes to standard error.

If the search fails, you still get a plan. It's headed UNFINISHED, with the reason, and the bare
squares are hatched in red. When more slabs would finish it, they're listed, and outlined where they
would go. You're never told to buy a slab for a piece that one of your spares would make in the same
place. A size that's out of step with the rest may be left spare, so that the plan can be finished.

**Keep that plan if you buy the slabs.** It shows how they finish the patio. A new run starts afresh, and
can still ask for more, even if you fix the first plan's whole slabs. That's rare, and has only been seen
with cuts. If it happens, buy nothing more, and lay the first plan.

A square is drawn 40 pixels wide. But if every slab that's laid or suggested is over 2 squares each
way, the patio is scaled so that the shortest side is 60 pixels. The rulers then count in steps of
that side, and bare ground has a red rim, so that a thin strip shows.

The exit code is 0 for a complete plan, 1 for an unfinished one, 2 for bad input, and 3 if the
output couldn't be written.

A garden patio usually takes under a second, and a search that fails usually gives up after about
ten, or twice that if a size is out of step, or if it's only a few slabs short with cuts.
On a fine grid with a tiny size among large ones, that can take over a minute: with `seam 180`,
ten 1x1 and 40 each of 30x30, 60x30, 60x60 and 90x60, a patio of 601 by 480 took 70 seconds. With
small slabs, a patio of 500 by 500 squares takes about a minute. Memory goes by the rectangle around
the outline, at about 55 bytes a square.

A fine grid, such as inches, gives the same plan as a coarse one, if every listed size, fixed slab and
edge of the outline is in step with the coarse one, and no slab is cut. Otherwise the search for whole
slabs is slower, and breaks up fewer clusters.

## The patio file
    seam 6         // the longest straight seam, in grid squares
    slab 1x1 5     // a size in grid squares, and how many you have
    slab 2x1 8
    slab 2x2 4
    outline
    ########..
    ###TT#####
    ##########

After `outline`, each line is a row of the grid: `#` is a square to pave, `T` is a tree pit, and `.`
or a space is outside the patio. A row that's all outside needs a dot, since a blank line between two
rows is refused. `//` begins a comment. Slabs may be turned. A seam runs between slabs, so the edge of
the patio or of a pit isn't one.

## Cutting slabs
A line such as `cut 4`, before `outline`, lets a slab overhang a pit or the outline. Its piece is all
the paving beneath it, and the rest is waste. A piece is in one part, and each of its rows and columns
is one stretch of at least 4. So it may be notched, but has no slivers, slots or holes.

If the same file and seed finish the patio without that line, you get that plan. Otherwise few slabs
are cut, though not always the fewest, and they're listed after the spare list and under the key:

    Cut 2 slabs, wasting 398 squares:
    Slab 11: 36x24 to 36x18
    Slab 37: 24x24 to 24x17, notched

The second size is the smallest rectangle around the piece. In the picture, sawn edges are dashed in
blue, and a piece that's too small for its number has it on a tag, with a line to the piece.

A patio of 246 by 187 inches takes about half a second, and one of 17,000 small slabs about 40. But
unless its area or a stretch rules out whole slabs, the search for those runs to its end first. With a
tiny or odd size on a fine grid, that can take minutes.

## Fixing slabs
    lay 3x2 at 4,1

Such a line, before `outline`, fixes a slab that's 3 columns wide and 2 rows deep, with its top left
square in column 4 and row 1, as on the rulers. `lay 2x3` is the same size, turned. Give as many as you
like: one for a doorstep, say, or one for each slab that's already bedded down.

Every plan has them, finished or not. They come out of the stock on the `slab` lines, and are numbered,
drawn and counted like the rest. A fixed slab is never cut, and nothing is cut to fit around it. A `lay`
line is refused if its slab isn't all on paving or isn't in stock, or if with the earlier ones it
overlaps, makes four corners meet or makes a seam too long.

"No layout" means none that has your fixed slabs. The other reasons go by the whole patio.

Keep fixed slabs in step with each other: if your sizes go in steps of 12, put their sides a multiple of
12 apart, except for a side that's against the edge. Otherwise there's seldom a layout, and the search
may give up even if there is one, as on two separate areas with a doorstep each.

## What's proved, and what's tested
**Proved,** for every call that returns. Nothing is proved about panics or running time.
- **The file** (src/file_rules.stet). If it's accepted, the patio has just the squares and pits that
  it draws, the stock of each size is the total of its `slab` lines, and the limit is its `seam`
  line's. There's a narrowest cut just when it has a `cut` line, and it's that line's. The fixed slabs
  are just those of its `lay` lines, placed and turned as they say. They're whole, and together keep
  the check's rules. No line between two rows is dropped, unless it starts with `//`. That a good file is
  accepted, and a bad one refused with the right message and line, is only tested.
- **The check** (src/plan.stet) passes a layout if, and only if, it keeps these rules
  (src/rules.stet):
  - No square is paved twice.
  - Without a `cut` line, no slab lies on a tree pit or leaves the outline. With one, a slab that does
    leaves a piece that's in one part. Each of its rows and columns is unbroken, and no shorter than
    the narrowest cut.
  - No size is laid more often than it's in stock.
  - Four slabs never share a corner.
  - No seam is longer than the limit.
  - Each fixed slab is in the layout, whole, in its place and turned as it was given.
- **The bare squares** are exactly those without a slab, and a plan is complete just when there are
  none.
- **The spare list** has each size once, with its stock, the number laid and the difference.
- **The cutting list** has each cut slab that's laid and no other, once and in number order, with its
  true sizes, whether it's notched, and the total waste.
- **"Your slabs can cover at most N"** is the reason just when the slabs that fit in the grid, or with
  a `cut` line all of them, have less area than the patio. N is that area, no layout covers more, and
  so none finishes the patio. The next two reasons are never given with a `cut` line.
- **"Every slab covers a multiple of N"** is true of the slabs in stock that fit and not of the
  patio, and then no layout finishes it. That this reason is found when it applies is only tested.
- **"The slabs that fit go in steps of N"** gives the largest number that divides both sides of every
  slab in stock that fits. The stretch that it names, an unbroken run of `#`, is the first that isn't
  a multiple of N, trying rows and then columns, and no layout finishes the patio. "No layout" and
  "gave up" are never the reason if there's such a stretch and no `cut` line.
- **The shopping list** has each size of the suggested slabs once, with their number, and no other.
  It isn't proved or checked that no other layout needs fewer. After "The search gave up", the slabs
  that you have may be enough.
- **Whether a spare would make a piece** (src/stand_ins.stet). If a slab of some size could be turned
  and placed to pave just the same squares, whole or as a cut that's allowed, that's found.
- **The rectangles that bare ground is drawn with** (src/blocks.stet) hold exactly the squares that
  they're made from. That those are the bare ones, and that there are few rectangles, is only tested.
- **The scale** makes the shortest side of any slab 40 to 80 pixels long. It's 40 pixels a square just
  when that side is 1 or 2, or there are no slabs. That it goes by the laid and suggested slabs is only
  tested.

These proofs stop at the figures. Putting them into words and drawing them is only tested.

**Checked on every run.** The search itself isn't proved. Its layout goes through the check before
anything is drawn or printed. So does the plan with any suggested extra slabs, which have to finish
it, and be of listed sizes that have run out. It's checked too that no spare would make a
suggested piece, and that no laid slab is cut to a plain rectangle of a size that's left spare. A
failure would stop the program.

**Only tested:**
- That the search finds a layout, and that "No layout" is true. It's compared with a separate model
  that tries every layout, on patios of up to 7 by 6. On patios of up to 12 by 12 that are made from
  a known layout, the search has to be offered each of that layout's slabs. It can miss a layout
  that exists, and then says that it gave up. That happens on hard patios. test/purchases.py
  checks that easy ones are still finished when a few large slabs are listed too.
- The same with cuts, on patios of up to 5 by 4, and that the pieces on offer are just those that the
  model allows. Also that few slabs are cut, that they're numbered in reading order, and that a patio
  that whole slabs finish gets the same plan.
- The same comparison with up to three fixed slabs, on patios of up to 6 by 5, or 5 by 4 with cuts.
- That a few odd slabs don't lose the shopping list, in test/purchases.py.
- That a patio is finished once the suggested slabs are bought, with the laid ones fixed or not. That's
  in test/after_buying.py, and in slow/buying.py, which is run by hand. It isn't always so.
- Breaking up clusters, the figures in the relaying line, the mix of sizes, and which unfinished
  layout is shown.
- That a fine grid gives the same plan, and that a failing search ends in good time. The second is
  timed by slow/patience.py, which is run by hand.
- The printed text, the exit codes, and that a seed repeats its plan.
- The picture. test/pictures.py reads the slabs, pits, hatching, outlines, rulers, colors and key
  back out of the SVG, at many scales, and holds them to the rules, to the patio file and to what was
  printed. test/cut_pictures.py does the same for pieces, sawn edges, tags and the cutting list, and
  times two patios in inches, and one with a doorstep. Both look for each fixed slab. An unfinished plan
  in millimeters has to be under 1 MB.
