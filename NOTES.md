# Notes

## Open questions
- **Where does a slab lie in its block?** The spec doesn't say. All the slabs of a block are taken
  to share their bottom left corner, as seen from the front, even if their sizes differ. A slab that
  has lost its left or bottom edge has to be measured from where that corner was, with the missing
  part and its trim marked as a flaw.
- **Which side is "lengthwise"?** The side that's typed first, even if it's the shorter one. The
  screen says which side the veins will follow.
- **Can either face be polished?** That's assumed, so slab 2 may be paired with 1 or with 3, and a
  flaw is taken to go right through its slab.
- **Should a panel keep a distance from a flaw?** It may touch a flaw or the trim. To leave room for
  the saw, mark the flaw larger.

## Rules that must always hold
1. A proposed panel never overlaps a flaw.
2. A proposed panel has the size that I typed, and never reaches into the trimmed edge.
3. A proposed panel is never turned against the vein direction that I asked for.
4. A mirrored pair comes only from consecutive slabs of one block, with the panel at the same place
   in the stone.
5. I never lose a sale: if a slab or a pair can give the panel, its block is listed.
6. What's highlighted as usable is just the stone that the panel could be cut from.
7. A mistake in the stock file is reported, and never read as flawless stone.
