# Marble Slab Finder

Narrows a quarry's slabs to those with a flawless area big enough for an order, including
consecutive slabs for mirrored pairs. It fills the terminal, and is best at 80 by 24 or more.

    stet build
    tmp/main sample/quarry.csv

Type `2400x900`, and press `m` for a mirrored pair. Two of the eight blocks remain. Enter opens the
first, and draws each pair like an open book:

          ✓ Slab 1, back, 3000 × 1800 ✓ Slab 2, front, 3000 × 1800
      30–2430 from right, 180–1080 up 30–2430 from left, 180–1080 up
    ░░░░░░╳░░░░░░░░░░░░░░░░░░░░░░░░░░░░░░ ░░░░░░░░░░░░░░░░░░░░░░░░░░░░░╳╳░░░░░░
    ░     ╳   ~~~~         ~~~~         ░ ░         ~~~~         ~~~~  ╳╳     ░
    ░    ~╳···············╳╳╳···········░ ░····························╳╳~    ░
    ░~~~  ╳·····························░ ░····························╳╳  ~~~░
    ░     ╳·····························░ ░····························╳╳     ░
    ░  ~~~╳·····························░ ░····························╳╳~~~  ░
    ░~    ╳·════════════════════════════░ ░════════════════════════════╳╳    ~░
    ░     ~·════════════════════════════░ ░════════════════════════════·~     ░
    ░~~~~  ·════════════════════════════░ ░════════════════════════════·  ~~~~░
    ░      ·════════════════════════════░ ░════════════════════════════·      ░
    ░   ~~~···············╳╳╳···········░ ░·····························~~~   ░
    ░~~         ~~~~      ╳╳╳~~~~       ░ ░       ~~~~         ~~~~         ~~░
    ░░░░░░░░░░░░░░░░░░░░░░░░░░░░░░░░░░░░░ ░░░░░░░░░░░░░░░░░░░░░░░░░░░░░░░░░░░░░

    ░░ trim  ~~ stone  ·· usable  ══ panel  ╳╳ flaw

The usable stone is everywhere that the panel could go. The picture is only as fine as the
terminal's cells, so cut by the numbers above it, which are millimetres from the untrimmed edges.

| Key | What it does |
|-|-|
| digits, `x`, Backspace | types the panel's length and width, in millimetres |
| `c` | clears the size |
| `v` | asks for veins lengthwise, crosswise or either way |
| `m` | switches between a single panel and a mirrored pair |
| ↑ ↓, Page Up, Page Down, Home, End | chooses a block, or scrolls an open one |
| Enter, Escape | opens the block, and goes back |
| `q` | quits |

## The stock file
It's CSV in UTF-8, with a row for each slab, in any order. Lengths are whole millimetres.

    block,stone,slab,length,height,veins,trim,flaws
    CA-114,Calacatta Oro,1,3000,1800,horizontal,30,2530 870 40 930; 950 30 230 150
    CA-114,Calacatta Oro,2,3000,1800,horizontal,30,

| Column | What it holds |
|-|-|
| `block` | the block's name |
| `slab` | the slab's number in the sawing order, which runs from the block's front to its back |
| `length`, `height` | the slab's size before trimming, as it stands on its bottom edge |
| `veins` | `horizontal`, `vertical`, `diagonal` or `undirected` |
| `trim` | how much comes off each edge |
| `flaws` | rectangles, each as `left bottom length height` from the bottom left corner, with `;` between them |
| `stone` (optional) | the marble's name |
| `face` (optional) | `back` if the flaws were measured from behind the slab, and otherwise `front` |

If the file has a mistake, the program names its line and doesn't start.

## What's proved
For any slabs that have been loaded, and any order:
- A proposed panel has the ordered size, overlaps no flaw and no trimmed edge, and is never turned
  against the requested veins.
- A mirrored pair comes from two consecutively numbered slabs of one block, and is one rectangle
  that's good in both.
- The search misses nothing. It returns just the blocks that can fill the order, with every slab or
  pair that can.
- For each way of laying the panel, the usable areas cover just the stone that it could be cut from.
- The list and the open block are never left over from an earlier order.

## What's only tested
Reading the stock file (including which block a row joins, and its flaws), reading the typed size,
the keys, the reasons why a slab doesn't suit, and all that's drawn or written on the screen. That a
block's slabs are in sawing order is checked as it's loaded.

With 100,000 slabs of five flaws each, loading takes under 0.2 s and a key under 0.3 s. A tiny panel
among very many flaws is slow: opening ten slabs of 5,000 flaws for a 1 mm panel takes about 13 s.
