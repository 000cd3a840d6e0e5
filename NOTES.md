# Notes

## Open questions
- **Must a stock file end in a line break?** It needn't, since some spreadsheets write none. So a file
  that was cut short in its last row's flaws may still be valid, and a panel may then be proposed
  across a flaw that was lost. That's an exception to rule 7. Requiring the line break would end it,
  but those spreadsheets' files would have to be edited by hand.
- **Will anyone type metres?** `m` is the key for a mirrored pair, so `2m x 1m` is an order for 2 by
  1 mm, as the line under it says. Another key for pairs would let that be refused.
- **Does the stock file change during a sale?** It's read once, at the start, so a slab that's sold or
  marked after that is offered as it was until the program is started again.
- **Where does a slab lie in its block?** The spec doesn't say. All the slabs of a block are taken
  to share their bottom left corner, as seen from the front, even if their sizes differ. A slab that
  has lost its left or bottom edge has to be measured from where that corner was, with the missing
  part and its trim marked as a flaw.
- **Which side is "lengthwise"?** The side that's typed first, even if it's the shorter one. The
  screen says which side the veins will follow.
- **Can either face be polished?** That's assumed, so slab 2 may be paired with 1 or with 3, and a
  flaw is taken to go right through its slab.
- **Should a panel keep a distance from a flaw?** It may touch a flaw or the trim. To leave room for
  the saw, mark the flaw larger.

## Rules that must always hold
1. A proposed panel never overlaps a flaw.
2. A proposed panel has the size that I typed, and never reaches into the trimmed edge.
3. A proposed panel is never turned against the vein direction that I asked for.
4. A mirrored pair comes only from consecutive slabs of one block, with the panel at the same place
   in the stone.
5. I never lose a sale: if a slab or a pair can give the panel, its block is listed.
6. What's highlighted as usable is just the stone that the panel could be cut from.
7. A mistake in the stock file is reported, and never read as flawless stone.
8. An open block shows as suitable just the slabs or pairs that the list offers.
9. The numbers above a picture mark the proposed panel, on the face and from the edge that they name.
10. Each row of the stock file is a slab of its own block, with its flaws at their place in the stone,
    whichever face I measured them on.

## Other rules that a user would notice
- An order is for one panel or one pair. The pairs that are listed are alternatives, so 1+2 and 2+3
  can't both be cut.
- Slabs are consecutive only if their numbers differ by one, so a sold slab breaks a pair.
- A panel is always square to the slab's edges. Diagonal and undirected veins suit only an order for
  veins either way.
- The proposed panel lies flat if it can. It's as far left as it can go, and then as low, as seen
  from the front.
- Any character that isn't a command goes into the size, so a stray one makes it invalid.
- Until the size is complete and valid, every block is listed, and none is called suitable.
- An open block shows its suitable slabs or pairs first, and then the others with a reason. It stays
  open while the order is changed, and Escape returns to its row if it's listed.
- The list cuts a name short after 20 columns, and a block's suitable slabs at the screen's edge.
- A pair shows the earlier slab's back beside the later one's front. A slab by itself shows the face
  that it was measured on.
- In a picture, a flaw takes every cell that it touches, and so may hide a panel smaller than a cell.
  Any other cell is highlighted if some of its stone is usable.
- Block names are compared exactly, apart from spaces at their ends, so `a1` and `A1` never pair.
  Nor do look-alike letters of two alphabets. The file is refused if two names differ only in their
  kind or number of spaces, in invisible characters, or in how an accent was typed.
- The stock file may be separated by commas, semicolons, tabs or bars. It's refused for an unknown
  column, a slab number that's repeated in a block, a block with two stones, or a flaw that has no
  area or reaches outside its slab.
- A block's or a stone's name can't have a line break, since that's how a stray quote shows.
- No length may be over 1,000,000,000 mm.
