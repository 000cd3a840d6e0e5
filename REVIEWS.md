# Reviews

## 2027-01-07, at bb92977
One small bug was found, in moving around an open block. No wrong cut, lost order or panic was seen.

### What I tried
All of it was in the built program, on a terminal.
- Stock files with other separators and line ends, stray quotes, NULs, control characters, wide and
  long names, the largest numbers, and the same content twice.
- `r` after the file was reordered, emptied, cut short, spoiled, or replaced by a folder or a pipe,
  after its link or its folder was replaced, and on a stock that came from a pipe.
- Sizes with units, decimals and pastes, keys that arrive together, and screens of 40 × 15 to 160 × 50.
  Paging through a plan of 999 panels showed every measurement.
- About 1,000 sessions of random keys, resizes and rereads, on random stocks. None panicked or hung.
- 100,000 slabs, where no key took a second, and slabs with long diagonal cracks or many pits.

### Bug: after End or Page Down, Left skips a pair and Right goes backwards
NOTES.md says "Right and Left bring the next or previous slab or pair to the top left". Each case
starts afresh on sample/quarry.csv, at 80 × 24. The first caption in view is just below a blank row,
and nothing of the slabs before it can be seen.

| Keys | In view before the last key | Should be at the top left | What is |
|-|-|-|-|
| `m1200x600`, Tab, `12`, Enter, End, Left | pair 5+6 | pair 3+4 | pair 1+2, so panels 5 to 7 of the plan are skipped |
| Enter, Page Down, Right | slabs 3 and 4 | slab 4 | slab 2 |
| `m2400x900`, Enter, Page Down, Right | pair 2+3 | pair 3+4 | pair 2+3 again |

### For the owner to decide
README.md or NOTES.md allows each of these, but they could hurt. The worst is first. Rows are
`block,slab,length,height,veins,trim,flaws`.

1. **A slab that has lost its left or bottom edge is captioned from an edge that isn't there.** NOTES.md
   says to mark the missing part as a flaw, as in `A,1,3000,1800,horizontal,30,0 0 200 1800; 2650 0 40 1800`.
   `2400x900` then gives "200–2600 from left". A cutter who hooks the tape on the real edge cuts
   through the crack at 2650. The panel also starts right at the broken edge, which gets no trim.
2. **A half-saved file can sell cracked stone.** `A,1,3000,1800,horizontal,30,1500 0 40 1800` can't give
   `2400x900`. With the file's last digit and line break lost, `r` takes it with no warning, and
   proposes "30–2430 from left, 180–1080 up", across the crack. This is open in NOTES.md.
3. **A mistyped flaw leaves its slab on offer.** Add `1500 0 40` to a flawless slab, and press `r`. The
   warning shows, and the slab is still listed as suitable. This is open in NOTES.md too.
4. **A name in the wrong case makes a second block.** If a slab of `CA-1` is entered again as `ca-1`,
   with a new crack, it isn't refused as a repeat, and the flawless row stays on offer.
5. **A block that could fill the order may be called short.** For `A,1,3000,1800,horizontal,0,` and 7
   of `1200x550` with veins either way, the list says "only 6 of 7". A row of five upright panels under
   a row of two flat ones gives 7, but a plan never mixes the two.
6. **Spare slabs can't always all be sold.** With five slabs of 3010 × 600 and 3 mirrored pairs of
   `1000x600`, slabs 3, 4 and 5 each say just "spare". Only two of them can be sold as a pair.
7. **`2m x 1m` is taken as 2 × 1 mm,** and blocks are listed as suitable. Only the order's panel shows it.
8. **Typing can freeze the screen on pitted stock.** With 500 slabs of 1,000 pits each and a quantity of
   999, the `3` of `600x300` took 8.5 s, since 600 × 3 is planned on the way.

## 2027-01-07, at 6a46444
A second review, of the same code. One more small bug was found, in paging through the list. No wrong
cut, lost order or panic was seen. The bug and the gaps above weren't tried again.

### What I tried
All of it was in the built program, on a terminal.
- Lists longer than the screen, with long names and rows of one and two lines, at 44 to 80 columns.
- Every printable ASCII key, in the list and in an open block. Clicks, the wheel, unused function keys,
  a resize after a jump, Ctrl-Z and `fg`, Ctrl-C, signals, a closed terminal, no terminal, and NO_COLOR.
- Pictures of pairs of unequal slabs, tall slabs, slabs that are all trim, and panels between cracks.
- Latin-1 and UTF-16 files, ditto marks with CR line ends, and the line that's named for a mistake
  after blank lines and cells of several lines.
- 100,000 blocks, 2,000 slabs of 30 flaws, and slabs with a grid of cracks, where no key took half a
  second. Memory didn't grow over 300 rereads.

### Bug: Page Down skips the blocks that come closest to filling the order
This writes 40 blocks, of which the first 16 have eight slabs and the others six:

    echo block,stone,slab,length,height,veins,trim,flaws > stock.csv
    for b in $(seq 40); do for n in $(seq $((b <= 16 ? 8 : 6))); do
      printf 'CA-2026-%03d,Calacatta Borghini,%d,3000,1800,horizontal,30,\n' $b $n
    done; done >> stock.csv

At 80 × 24, type `m1200x600`, Tab, `16`. Blocks 001 to 016 fill the order and the screen. The others
fall short, and take two lines each. Press Page Down, which selects 016, and then Page Down again.

- **Should be:** a page that goes on from 016 or 017, as it does when every row has one line. Someone
  who pages through a list expects to see all of it.
- **Is:** 024 to 031. Blocks 017 to 023 are on no page, and only the scrollbar hints at the gap. Short
  blocks are listed most first, so those that are skipped are the best of them. Down does reach them.

### For the owner to decide
These follow on from the eight above, with the worst first. Rows are as there, and the screen is 80 × 24.

9. **A slab that's recorded on its side is sold as half of a mirrored pair.** With
   `A,1,3000,1800,horizontal,30,` and `A,2,1800,3000,vertical,30,`, the keys `mvv1200x600` offer 1+2,
   lying flat in both. The veins run along one half and across the other. The notes take a block's
   slabs to stand alike, and nothing warns when neighbours' veins say that they don't.
10. **Typing a quantity can scroll every suitable block out of sight.** The selection stays on the
    file's first block, though nobody chose it. Take 30 blocks of flawless 3000 × 1800 slabs with a trim
    of 30: one slab in the first, three in each of the last four, and two in the rest. After
    `1200x600`, Tab, `12`, the heading says "Suitable: 4 of 30 blocks", but all 16 rows in view fall
    short, and Enter opens the worst block.
11. **Long names can leave a row with no name or slab to go by.** Blocks `Cava Gioia 2026 lot 17` and
    `Cava Gioia 2026 lot 18`, of `Calacatta Borghini Extra Select`, each have flawless slabs 101 to 112
    of that size. For `m2400x900`, both rows read "Cava Gioia 2026 lot…", and their suitable pairs are
    just "and 11 more". At 60 columns, a plan's column is lost altogether, and with it "only 6 of 7".
12. **A panel that's larger than a cell can be missing from its picture.** NOTES.md warns only of smaller
    ones. `A,1,3000,1800,horizontal,30,0 0 3000 700; 0 1000 3000 800` gives `2400x300`, with the right
    numbers, but is drawn as solid flaw, with no panel or usable stone. A cell there is 86 × 172 mm.
13. **Two slips in the file are hard to find.** A line of nothing but spaces refuses the file, as "a row
    has a different number of cells than the header". One Latin-1 letter gives "it isn't UTF-8 text",
    with no line.
