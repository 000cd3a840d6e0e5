# Reviews

## 2027-01-07, at bb92977
One small bug was found, in moving around an open block. No wrong cut, lost order or panic was seen.

### What I tried
All of it was in the built program, on a terminal.
- Stock files with other separators and line ends, stray quotes, NULs, control characters, wide and
  long names, the largest numbers, and the same content twice.
- `r` after the file was reordered, emptied, cut short, spoiled, or replaced by a folder or a pipe,
  after its link or its folder was replaced, and on a stock that came from a pipe.
- Sizes with units, decimals and pastes, keys that arrive together, and screens of 40 × 15 to 160 × 50.
  Paging through a plan of 999 panels showed every measurement.
- About 1,000 sessions of random keys, resizes and rereads, on random stocks. None panicked or hung.
- 100,000 slabs, where no key took a second, and slabs with long diagonal cracks or many pits.

### Bug: after End or Page Down, Left skips a pair and Right goes backwards
NOTES.md says "Right and Left bring the next or previous slab or pair to the top left". Each case
starts afresh on sample/quarry.csv, at 80 × 24. The first caption in view is just below a blank row,
and nothing of the slabs before it can be seen.

| Keys | In view before the last key | Should be at the top left | What is |
|-|-|-|-|
| `m1200x600`, Tab, `12`, Enter, End, Left | pair 5+6 | pair 3+4 | pair 1+2, so panels 5 to 7 of the plan are skipped |
| Enter, Page Down, Right | slabs 3 and 4 | slab 4 | slab 2 |
| `m2400x900`, Enter, Page Down, Right | pair 2+3 | pair 3+4 | pair 2+3 again |

### For the owner to decide
README.md or NOTES.md allows each of these, but they could hurt. The worst is first. Rows are
`block,slab,length,height,veins,trim,flaws`.

1. **A slab that has lost its left or bottom edge is captioned from an edge that isn't there.** NOTES.md
   says to mark the missing part as a flaw, as in `A,1,3000,1800,horizontal,30,0 0 200 1800; 2650 0 40 1800`.
   `2400x900` then gives "200–2600 from left". A cutter who hooks the tape on the real edge cuts
   through the crack at 2650. The panel also starts right at the broken edge, which gets no trim.
2. **A half-saved file can sell cracked stone.** `A,1,3000,1800,horizontal,30,1500 0 40 1800` can't give
   `2400x900`. With the file's last digit and line break lost, `r` takes it with no warning, and
   proposes "30–2430 from left, 180–1080 up", across the crack. This is open in NOTES.md.
3. **A mistyped flaw leaves its slab on offer.** Add `1500 0 40` to a flawless slab, and press `r`. The
   warning shows, and the slab is still listed as suitable. This is open in NOTES.md too.
4. **A name in the wrong case makes a second block.** If a slab of `CA-1` is entered again as `ca-1`,
   with a new crack, it isn't refused as a repeat, and the flawless row stays on offer.
5. **A block that could fill the order may be called short.** For `A,1,3000,1800,horizontal,0,` and 7
   of `1200x550` with veins either way, the list says "only 6 of 7". A row of five upright panels under
   a row of two flat ones gives 7, but a plan never mixes the two.
6. **Spare slabs can't always all be sold.** With five slabs of 3010 × 600 and 3 mirrored pairs of
   `1000x600`, slabs 3, 4 and 5 each say just "spare". Only two of them can be sold as a pair.
7. **`2m x 1m` is taken as 2 × 1 mm,** and blocks are listed as suitable. Only the order's panel shows it.
8. **Typing can freeze the screen on pitted stock.** With 500 slabs of 1,000 pits each and a quantity of
   999, the `3` of `600x300` took 8.5 s, since 600 × 3 is planned on the way.
