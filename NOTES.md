# Notes

## Open questions
None.

## Rules that must always hold
1. A proposed panel, by itself or in a plan, has the size that I typed. It never overlaps a flaw or the
   trimmed edge, and is never turned against the vein direction that I asked for.
2. A mirrored pair comes only from consecutive slabs of one block, with the panel at the same place in
   the stone.
3. No slab appears twice in a plan, and no two panels on a slab come closer than the saw's width.
4. I never lose a sale. If a slab or a pair can give the panel, its block is listed, and no block is
   called short if rows or columns of panels could fill the order.
5. An open block has just the suitable slabs or pairs, or exactly the quantity, that the list promises.
   A block that falls short never reads as one that fills the order.
6. What's highlighted as usable is just the stone that the panel could be cut from.
7. The numbers above a picture mark the proposed panels, on the face and from the edge that they name.
8. Any one slab that's marked spare can still be sold, for this size, once the plan has been cut. Spare
   pairs are alternatives, so three spare slabs in a row give either of two pairs, but not both.
9. Each row of the stock file is a slab of its own block, with its flaws at their place in the stone,
   whichever face I measured them on. Two names that differ only in the case of A to Z never load as
   two blocks.
10. A mistake in the stock file is reported, and never read as flawless stone. The one exception, at
    the start or at `r`, is a file that was cut short and is still valid.
11. Pressing `r` never loses the order that I typed, never changes the stock file, and never closes
    the program.
12. Paging through the list shows me every block, and Right and Left pass over no slab or pair.

## Other rules that a user would notice
### The order
- Any character that isn't a command goes into the current field, so a stray one makes it invalid, as
  even a space does in Quantity or Saw. `m` is a command, so `2m x 1m` is an order for 2 by 1 mm.
- Until the order is complete and valid, every block is listed, and none is called suitable. The screen
  names the first field that's wrong.
- Lengthwise is along the side that's typed first, even if it's the shorter one.

### The cuts
- Either face may be polished, but only one, and a flaw goes right through its slab.
- A panel is always square to the slab's edges. Diagonal and undirected veins suit only an order for
  veins either way.
- Slabs are consecutive only if their numbers differ by one, so a sold slab breaks a pair.
- At quantity 1, the slabs or pairs that are listed are alternatives, so 1+2 and 2+3 can't both be cut.
  The proposed panel lies flat if it can. It's as far left as it can go, and then as low, as seen from
  the front.
- In a plan, a row of panels shares a bottom edge and a column a left edge, as seen from the front. A
  slab can give the most that any such layout holds, and the two slabs of a pair share one layout.
- Of the plans with the fewest slabs, a block has the one with the earliest first slab, then second,
  and so on. Each gives all it can, and the last just what's still needed. A block that falls short has
  such a plan for the most that it can give.

### The list
- Blocks that fill the order are in the file's order, and the heading counts only those. Those that
  fall short but give at least one follow, most first, and then in the file's order.
- When the order changes with the list showing, the selection stays on its block if that fills the new
  order, or the order isn't complete and valid. Otherwise it goes to the first row.
- Page Down and Page Up select the furthest block that fits on the screen together with the selected
  one, or else the next.
- Largest is the block's largest slab by area, whether or not that suits the order.
- From 40 columns, each row names its first slab or pair, and has any "only 7 of 8". Slabs that don't
  fit end like "and 9 more". A row takes more lines if it needs them for that.
- The columns are sized for all the rows, and a stone's name is cut after 20 columns. Where they don't
  fit, Stone is cut and then left out, then Largest goes, then Slabs, and a block's name is cut last.
  From 80 columns, a name of up to 30 is always whole.

### An open block
- It stays open while the order is changed, and Escape returns to its row if it's listed. It's shown
  from its top when it's opened, and for each new order or stock.
- Its suitable slabs or pairs come first, and then the others with a reason. After a plan, every other
  slab is shown once, by itself, in sawing order. One that could give no pair has the reason of the
  first pair that it's in.
- If it falls short, its title says so, and the stone and then the name give way for that.
- A pair shows the earlier slab's back beside the later one's front. A slab by itself shows the face
  that it was measured on.
- A plan's panels are numbered from 1, and a pair's halves share a number. Their measurements never
  break inside a range, unless the screen is too narrow for that range by itself.
- With a plan, the usable stone is what one panel or pair could be cut from before any of the plan is
  cut. On a spare slab, only pairs outside the plan count.
- In a picture, a flaw takes every cell that it touches, and so may hide a small panel. Any other cell
  is highlighted if some of its stone is usable.
- Right and Left bring the next or previous slab or pair to the top left, even if it was in view. They
  count from the first slab or pair of which anything can be seen. A blank row is part of none.

### The stock file
- It may be separated by commas, semicolons, tabs or bars. It's refused for a missing, repeated or
  unknown column, a row with too few or too many cells, a slab number that's repeated in a block, a
  block with no name or with two stones, a flaw that has no area or reaches outside its slab, or a
  length over 1,000,000,000 mm.
- Block names are compared exactly, apart from spaces at their ends, so look-alike letters of two
  alphabets never pair. The file is refused if two names differ only in their kind or number of
  spaces, in invisible characters, or in how an accent was typed.
- A block's or a stone's name can't have a line break, since that's how a stray quote shows.
- It's read again only at `r`, and never if it came from a pipe. The count of blocks and slabs then
  shows until the next key or paste, and typing goes on in the same field. The first row is selected
  if the block that was isn't listed now, and an open block stays open unless it has left the file. If
  `r` fails, nothing moves, and the warning takes at most three rows.
