# Marble Slab Finder

This program helps a quarry's salesperson to answer an order for marble panels. It reads the slabs in
stock, with their flaws and veins, and lists the blocks that have enough flawless stone for the size
that's typed. It finds single panels, and mirrored pairs from consecutive slabs, and shows where to
cut them.

## Finding a panel
Build it, and start it on the sample stock. It fills the terminal, and is best at 80 by 24 or more.

    stet build
    tmp/main sample/quarry.csv

Type `2400x900`, and press `m` for a mirrored pair. Two of the eight blocks remain. Enter opens the
first, and draws each pair like an open book:

          ✓ Slab 1, back, 3000 × 1800 ✓ Slab 2, front, 3000 × 1800
      30–2430 from right, 180–1080 up 30–2430 from left, 180–1080 up
    ░░░░░░╳░░░░░░░░░░░░░░░░░░░░░░░░░░░░░░ ░░░░░░░░░░░░░░░░░░░░░░░░░░░░░╳╳░░░░░░
    ░     ╳   ~~~~         ~~~~         ░ ░         ~~~~         ~~~~  ╳╳     ░
    ░    ~╳···············╳╳╳···········░ ░····························╳╳~    ░
    ░~~~  ╳·····························░ ░····························╳╳  ~~~░
    ░     ╳·····························░ ░····························╳╳     ░
    ░  ~~~╳·····························░ ░····························╳╳~~~  ░
    ░~    ╳·════════════════════════════░ ░════════════════════════════╳╳    ~░
    ░     ~·════════════════════════════░ ░════════════════════════════·~     ░
    ░~~~~  ·════════════════════════════░ ░════════════════════════════·  ~~~~░
    ░      ·════════════════════════════░ ░════════════════════════════·      ░
    ░   ~~~···············╳╳╳···········░ ░·····························~~~   ░
    ░~~         ~~~~      ╳╳╳~~~~       ░ ░       ~~~~         ~~~~         ~~░
    ░░░░░░░░░░░░░░░░░░░░░░░░░░░░░░░░░░░░░ ░░░░░░░░░░░░░░░░░░░░░░░░░░░░░░░░░░░░░

    ░░ trim  ~~ stone  ·· usable  ══ panel  ╳╳ flaw

The usable stone is everywhere that the panel could go. The picture is only as fine as the
terminal's cells, so cut by the numbers above it, which are millimetres from the untrimmed edges.

## Several panels from one block
Quit with `q`, start it again, and type `1200x600`, Tab and `12`. Each block now has a plan, which
reaches the quantity with the fewest slabs. Those that fall short come last:

    Block  Stone         Slabs Largest     Planned slabs
    CA-114 Calacatta Oro 6     3000 × 1800 1, 2, 3, 4
    CA-131 Calacatta Oro 4     2700 × 1650 1, 2, 3, 4
    ST-207 Statuario     6     3200 × 1900 4, 7
    PA-402 Paonazzo      4     3050 × 2000 1, 2, 4
    ST-212 Statuario     3     2900 × 1750 only 7 of 12: 1, 3, 5
    NM-340 Nero Marquina 4     2600 × 1500 only 7 of 12: 11, 12, 13, 14

A slab's panels lie the same way round, in rows or in columns, at least the saw's width apart. An
open block numbers and measures each one, and then shows the other slabs as spare or says why
they're not. Panels that touch in a picture are drawn with different lines, and each has its number
if there's room.

A spare slab can still be sold for this size once the plan has been cut. So for a mirrored order it
needs a neighbour outside the plan. One that could pair only with a planned slab is marked "Its
partner is in the plan".

Quantity is 1 to 999 panels, or pairs if it's mirrored, and Saw is 0 to 50 mm. Empty, they mean 1
and 5.

## Keys
| Key | What it does |
|-|-|
| Tab | goes round Size, Quantity and Saw |
| digits, `x`, Backspace | types in that field. The size is a length and a width, in millimetres |
| `c` | clears that field |
| `v` | asks for veins lengthwise, crosswise or either way |
| `m` | switches between single panels and mirrored pairs |
| ↑ ↓, Page Up, Page Down, Home, End | chooses a block, or scrolls an open one |
| → ← | jumps to an open block's next or previous slab or pair |
| Enter, Escape | opens the block, and goes back |
| `r` | reads the stock file again, and keeps the order |
| `q` | quits |

## The stock file
It's CSV in UTF-8, with a row for each slab, in any order. Lengths are whole millimetres.

    block,stone,slab,length,height,veins,trim,flaws
    CA-114,Calacatta Oro,1,3000,1800,horizontal,30,2530 870 40 930; 950 30 230 150
    CA-114,Calacatta Oro,2,3000,1800,horizontal,30,

| Column | What it holds |
|-|-|
| `block` | the block's name |
| `slab` | the slab's number in the sawing order, which runs from the block's front to its back |
| `length`, `height` | the slab's size before trimming, as it stands on its bottom edge |
| `veins` | `horizontal`, `vertical`, `diagonal` or `undirected` |
| `trim` | how much comes off each edge |
| `flaws` | rectangles, each as `left bottom length height` from the bottom left corner, with `;` between them |
| `stone` (optional) | the marble's name |
| `face` (optional) | `back` if the flaws were measured from behind the slab, and otherwise `front` |

If the file has a mistake, the program names its line and doesn't start. It's a mistake for two
blocks' names to differ only in upper and lower case, as `CA-1` and `ca-1` do. That covers A to Z, and
every other letter that Unicode gives one capital and one small form, but not ß and SS, or the Turkish
pairs İ and i, and I and ı.

After the file has been edited, press `r`. The order stays as it was typed, the selected or open
block is found again by its name, and the screen says, for example, "Stock read again: 8 blocks, 34
slabs". If the file is missing or has a mistake, the program goes on with the old stock, and a warning
gives the reason until `r` succeeds.

## Limits that could spoil a cut or a sale
- **A file that was cut short may still load,** at the start or at `r`, since its final line break is
  optional. Slabs may then be missing, or a panel may be proposed across a flaw that was lost.
- **A slab that has lost its left or bottom edge must be measured from where that corner was,** both
  for the file and for cutting. A block's slabs are taken to share their bottom left corner, as seen
  from the front. Mark the missing part as a flaw, along with any trim that the broken edge needs.
- **A block's slabs must all be recorded standing the same way.** When the veins may run either way, a
  slab that's recorded on its side can be offered as half of a pair, and the halves won't match.
- **No room is left for the saw beside a flaw.** A panel may touch a flaw or the trim, so mark a flaw
  larger if the saw needs room there.
- **Some layouts aren't tried.** A slab's panels all lie the same way round, in rows or in columns, so
  a block that's called short might still fill the order with some panels turned.

## What's proved
These hold for any stock and any order, within the limits above.
- If a stock file is accepted, the stock is just what its rows say, with each flaw at its place in the
  stone. No two blocks' names differ only in the case of A to Z.
- Every proposed panel has the ordered size and veins, and overlaps no flaw and no trimmed edge. A
  pair's halves are at the same place in two consecutively numbered slabs of one block.
- For an order of one, the list has just the blocks that can fill it, with every slab or pair that can.
- A plan uses no slab twice, keeps its panels the saw's width apart, and cuts no more than was ordered.
  Among the layouts that are tried, no plan gives more of the order, or as much from fewer slabs. Every
  block that gives anything is listed, and those that give most come first.
- An open block has the same suitable slabs or plan as the list. The stone that it counts as usable is
  exact to the millimetre, and each reason is true of its slab or of a pair that the slab is in. Any
  one spare slab can still be sold once the plan has been cut.
- The numbers above a picture mark just the proposed panel, on the face and from the edge that they name.
- The list and the open block are never left over from an earlier order or stock. When the order changes
  with the list showing, a short block is never left selected while another fills the order.
- `r` writes to no file and keeps the order. It either takes all that the file says, or keeps the old
  stock and sets a warning.

The proofs don't rule out a panic, and they rely on the claims of Stet's CSV reader.

## What's only tested
- The tests check that a good file is accepted, at the start and at `r`, and that `r` doesn't end the
  program. They also check that other mistakes are refused, such as a repeated slab number, a stray
  quote, or names that differ in the case of a letter other than A to Z.
- Reading the keys and the typed fields is only tested. So are moving the selection, paging, scrolling,
  jumping, and which block `r` leaves open or selected.
- The last step onto the screen is only tested. That includes the heading's count, "only 7 of 12" and
  the other wording, wrapping and laying out the text, and drawing the pictures.

Whole screens are compared with a slow model of the stone, on generated stock files. That a block's
slabs are in sawing order is checked as it's loaded. `stet prove` runs the proofs, and
`stet test --scripts` runs the tests.

## Speed
With 100,000 slabs of five flaws each, loading takes about 0.2 s, and at quantity 1 a key takes under
half a second. With 500 slabs of 1,000 small flaws each, the slowest key takes about 1 s.

At quantity 999, with 200 blocks of 50 slabs and five flaws each, a key takes up to about half a
second. Planning grows faster than the number of flaws, so on those 500 pitted slabs a small size can
take over 20 s.
