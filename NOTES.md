# Notes

## Open questions
None.

## Rules that must always hold
1. A proposed panel never overlaps a flaw.
2. A proposed panel has the size that I typed, and never reaches into the trimmed edge.
3. A proposed panel is never turned against the vein direction that I asked for.
4. A mirrored pair comes only from consecutive slabs of one block, with the panel at the same place
   in the stone.
5. I never lose a sale: if a slab or a pair can give the panel, its block is listed.
6. What's highlighted as usable is just the stone that the panel could be cut from.
7. A mistake in the stock file is reported, and never read as flawless stone. The one exception is a
   file that was cut short and is still valid, since its final line break is optional.
8. An open block shows as suitable just the slabs or pairs that the list offers.
9. The numbers above a picture mark the proposed panels, on the face and from the edge that they name.
10. Each row of the stock file is a slab of its own block, with its flaws at their place in the stone,
    whichever face I measured them on.
11. Every panel of a plan keeps all the rules for a single panel or pair, and no two on a slab come
    closer than the saw's width.
12. No slab appears twice in a plan.
13. A block's plan has exactly the quantity that the list promises, and no block is called short if
    rows or columns of panels could fill the order.
14. Pressing `r` never loses the order that I typed, never changes the stock file, and never closes
    the program.
15. A slab that's marked spare can still be sold, for this size, once the plan has been cut.
16. Two block names that differ only in the case of A to Z never load as two blocks.
17. A block that falls short never reads as one that fills the order.
18. Paging through the list shows me every block, and Right and Left pass over no slab or pair.

## Other rules that a user would notice
- Sizes are millimetres only. `m` is a command, so `2m x 1m` is an order for 2 by 1 mm.
- The stock is read at the start, and again only at `r`. Until the next key or paste, the screen then
  says how many blocks and slabs it has.
- After `r`, the selection stays on the block of the same name if that's listed, and otherwise goes to
  the first row. An open block is shown from its top, even if it's no longer listed. If it has left
  the file, the list comes back.
- If `r` finds the file missing, unreadable or with a mistake, none of it is taken and nothing moves.
  The old stock is still offered, under a warning that gives the reason in at most three rows, until a
  later `r` succeeds. A stock that came from a pipe can't be read again.
- A half-saved file that's valid is taken at `r`, as at the start (rule 7).
- The slabs of a block share their bottom left corner, as seen from the front. One that has lost its
  left or bottom edge is measured from where that corner was, with the missing part marked as a flaw.
- Lengthwise is along the side that's typed first, even if it's the shorter one.
- Either face may be polished, but only one, and a flaw goes right through its slab.
- A panel may touch a flaw or the trim. To leave room for the saw there, mark the flaw larger.
- Quantity is 1 to 999 panels, or pairs, and Saw is 0 to 50 mm. Empty, they mean 1 and 5. They take
  only digits, so even a space makes the order invalid. The screen names the first field that's wrong.
- At quantity 1, the slabs or pairs that are listed are alternatives, so 1+2 and 2+3 can't both be
  cut. A larger quantity gets a plan for each block.
- A slab's panels all lie the same way round, in rows that share a bottom edge or else in columns that
  share a left edge, as seen from the front. It can give the most that any such layout holds. The two
  slabs of a pair share one layout.
- A plan reaches the quantity with the fewest slabs, and of those plans it has the earliest first
  slab, then second, and so on. Each gives all it can, and the last just what's still needed. A block
  that falls short has such a plan for the most that it can give.
- Blocks that fill the order are listed first, in the file's order, and the heading counts only those.
  Those that fall short but give at least one follow, most first, and then in the file's order.
- Slabs are consecutive only if their numbers differ by one, so a sold slab breaks a pair.
- A panel is always square to the slab's edges. Diagonal and undirected veins suit only an order for
  veins either way.
- At quantity 1, the proposed panel lies flat if it can. It's as far left as it can go, and then as
  low, as seen from the front.
- Any character that isn't a command goes into the current field, so a stray one makes it invalid.
- Until the order is complete and valid, every block is listed, and none is called suitable.
- When the order changes with the list showing, the selection stays on its block if that fills the new
  order, or the order isn't complete and valid. Otherwise it goes to the first row.
- An open block shows its suitable slabs or pairs first, and then the others with a reason. It stays
  open while the order is changed, and Escape returns to its row if it's listed.
- A plan's panels are numbered from 1, and a pair's halves share a number. Their measurements never
  break inside a range, unless the screen is too narrow for that range by itself.
- After a plan, every other slab is shown once, by itself, in sawing order. It's spare if it could give
  a panel, or a pair with a neighbour outside the plan, and then just that stone is highlighted. If it
  could give a pair only with a planned neighbour, it's marked "Its partner is in the plan".
  Otherwise, for a mirrored order, it has the reason of the first pair that it's in.
- Spare pairs are alternatives, so three spare slabs in a row give either of two pairs, but not both.
- Right and Left bring the next or previous slab or pair to the top left, even if it was in view.
  They count from the first slab or pair of which anything can be seen. A blank row is part of none.
- In the list, Page Down and Page Up select the furthest block that fits on the screen together with
  the selected one, or else the next.
- From 40 columns, each row of the list names its first slab or pair, and has any "only 7 of 8". Slabs
  that don't fit end like "and 9 more". A row takes more lines if it needs them for that.
- The list's columns are sized for all of its rows, and a stone's name is cut after 20 columns. Where
  they don't fit, Stone is cut and then left out, then Largest goes, then Slabs, and a block's name is
  cut last. From 80 columns, a name of up to 30 is always whole.
- An open block that falls short says so in its title, where the stone and then the name give way.
- A pair shows the earlier slab's back beside the later one's front. A slab by itself shows the face
  that it was measured on.
- In a picture, a flaw takes every cell that it touches, and so may hide a panel smaller than a cell.
  Any other cell is highlighted if some of its stone is usable.
- Block names are compared exactly, apart from spaces at their ends, so look-alike letters of two
  alphabets never pair. The file is refused if two names differ only in case, in their kind or number
  of spaces, in invisible characters, or in how an accent was typed.
- The stock file may be separated by commas, semicolons, tabs or bars. It's refused for an unknown
  column, a slab number that's repeated in a block, a block with two stones, or a flaw that has no
  area or reaches outside its slab.
- A block's or a stone's name can't have a line break, since that's how a stray quote shows.
- No length may be over 1,000,000,000 mm.
