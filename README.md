# Marble Slab Finder

Narrows a quarry's slabs to those with a flawless area big enough for an order, including
consecutive slabs for mirrored pairs. It fills the terminal, and is best at 80 by 24 or more.

    stet build
    tmp/main sample/quarry.csv

Type `2400x900`, and press `m` for a mirrored pair. Two of the eight blocks remain. Enter opens the
first, and draws each pair like an open book:

          ✓ Slab 1, back, 3000 × 1800 ✓ Slab 2, front, 3000 × 1800
      30–2430 from right, 180–1080 up 30–2430 from left, 180–1080 up
    ░░░░░░╳░░░░░░░░░░░░░░░░░░░░░░░░░░░░░░ ░░░░░░░░░░░░░░░░░░░░░░░░░░░░░╳╳░░░░░░
    ░     ╳   ~~~~         ~~~~         ░ ░         ~~~~         ~~~~  ╳╳     ░
    ░    ~╳···············╳╳╳···········░ ░····························╳╳~    ░
    ░~~~  ╳·····························░ ░····························╳╳  ~~~░
    ░     ╳·····························░ ░····························╳╳     ░
    ░  ~~~╳·····························░ ░····························╳╳~~~  ░
    ░~    ╳·════════════════════════════░ ░════════════════════════════╳╳    ~░
    ░     ~·════════════════════════════░ ░════════════════════════════·~     ░
    ░~~~~  ·════════════════════════════░ ░════════════════════════════·  ~~~~░
    ░      ·════════════════════════════░ ░════════════════════════════·      ░
    ░   ~~~···············╳╳╳···········░ ░·····························~~~   ░
    ░~~         ~~~~      ╳╳╳~~~~       ░ ░       ~~~~         ~~~~         ~~░
    ░░░░░░░░░░░░░░░░░░░░░░░░░░░░░░░░░░░░░ ░░░░░░░░░░░░░░░░░░░░░░░░░░░░░░░░░░░░░

    ░░ trim  ~~ stone  ·· usable  ══ panel  ╳╳ flaw

The usable stone is everywhere that the panel could go. The picture is only as fine as the
terminal's cells, so cut by the numbers above it, which are millimetres from the untrimmed edges.

## Several panels from one block
Type `1200x600`, Tab and `12`. Each block now has a plan, which reaches the quantity with the fewest
slabs. Those that fall short come last:

    Block  Stone         Slabs Largest     Planned slabs
    CA-114 Calacatta Oro 6     3000 × 1800 1, 2, 3, 4
    CA-131 Calacatta Oro 4     2700 × 1650 1, 2, 3, 4
    ST-207 Statuario     6     3200 × 1900 4, 7
    PA-402 Paonazzo      4     3050 × 2000 1, 2, 4
    ST-212 Statuario     3     2900 × 1750 only 7 of 12: 1, 3, 5
    NM-340 Nero Marquina 4     2600 × 1500 only 7 of 12: 11, 12, 13, 14

On a screen of 40 columns or more, each row names at least its first slab or pair, and says if it
falls short. To make room, Stone, Largest and Slabs give way first, and the block's name last.

A slab's panels lie the same way round, in rows or in columns, at least the saw's width apart. An
open block numbers and measures each one, and then shows the other slabs as spare or says why
they're not. Panels that touch in a picture are drawn with different lines, and each has its number
if there's room.

A spare slab can still be sold for this size once the plan has been cut. So for a mirrored order it
needs a neighbour outside the plan. One that could pair only with a planned slab is marked "Its
partner is in the plan".

Quantity is 1 to 999 panels, or pairs if it's mirrored, and Saw is 0 to 50 mm. Empty, they mean 1
and 5.

## Keys
| Key | What it does |
|-|-|
| Tab | goes round Size, Quantity and Saw |
| digits, `x`, Backspace | types in that field. The size is a length and a width, in millimetres |
| `c` | clears that field |
| `v` | asks for veins lengthwise, crosswise or either way |
| `m` | switches between single panels and mirrored pairs |
| ↑ ↓, Page Up, Page Down, Home, End | chooses a block, or scrolls an open one |
| → ← | jumps to an open block's next or previous slab or pair |
| Enter, Escape | opens the block, and goes back |
| `r` | reads the stock file again, and keeps the order |
| `q` | quits |

## The stock file
It's CSV in UTF-8, with a row for each slab, in any order. Lengths are whole millimetres.

    block,stone,slab,length,height,veins,trim,flaws
    CA-114,Calacatta Oro,1,3000,1800,horizontal,30,2530 870 40 930; 950 30 230 150
    CA-114,Calacatta Oro,2,3000,1800,horizontal,30,

| Column | What it holds |
|-|-|
| `block` | the block's name |
| `slab` | the slab's number in the sawing order, which runs from the block's front to its back |
| `length`, `height` | the slab's size before trimming, as it stands on its bottom edge |
| `veins` | `horizontal`, `vertical`, `diagonal` or `undirected` |
| `trim` | how much comes off each edge |
| `flaws` | rectangles, each as `left bottom length height` from the bottom left corner, with `;` between them |
| `stone` (optional) | the marble's name |
| `face` (optional) | `back` if the flaws were measured from behind the slab, and otherwise `front` |

If the file has a mistake, the program names its line and doesn't start. But the final line break is
optional, so a file that was cut short in its last row may still load, and a panel may then be
proposed across a flaw that was lost.

It's a mistake for two blocks' names to differ only in upper and lower case, as `CA-1` and `ca-1` do.
That covers A to Z, and every other letter that Unicode gives one capital and one small form, such as
É and é, or those of Greek and Cyrillic. It doesn't cover ß and SS, or the Turkish pairs İ and i, and
I and ı.

After the file has been edited, press `r`. The order stays as it was typed, the selected or open
block is found again by its name, and the screen says, for example, "Stock read again: 8 blocks, 34
slabs". If the file is missing or has a mistake, the program goes on with the old stock, and a warning
gives the reason until `r` succeeds.

## What's proved
For any stock file that's accepted:
- Each row that isn't blank becomes a slab of the block that it names, with its own number, size,
  trim, veins and face. There are no other slabs, and rows with exactly the same name make one block.
- No two blocks' names differ only in the case of A to Z. Other letters are only tested.
- A slab has just the flaws that its row lists. Each is at its place in the stone, whichever face it
  was measured on.
- No column is missing, repeated or unknown, and no row has a cell too few or too many.

For an order of one panel or pair:
- A proposed panel has the ordered size, overlaps no flaw and no trimmed edge, and is never turned
  against the requested veins. It lies flat if it can, as far left as it can go, and then as low, as
  seen from the front.
- A mirrored pair comes from two consecutively numbered slabs of one block, and is one rectangle
  that's good in both.
- The search misses nothing. It finds just the blocks that can fill the order, and every slab or pair
  in them that can.
- An open block has just those slabs or pairs as suitable, so it agrees with the list. They come
  first, and each other slab or pair follows with a true reason.
- The usable stone is, to the millimetre, just what the panel could be cut from.

For an order of several:
- Every panel of a plan has the ordered size and veins, and overlaps no flaw and no trimmed edge. A
  pair's panels are the same rectangles in two consecutively numbered slabs.
- A slab's panels lie the same way round, in rows or in columns, and no two are closer than the saw's
  width. No slab is in a plan twice.
- Among layouts of that kind, no plan gives more of the order, or as much from fewer slabs, or from as
  many but earlier ones. Other layouts aren't tried, so a block that's called short might still fill
  the order, for example with some panels turned.
- Each slab or pair but the last gives all it can, and no more is cut than was ordered.
- The list has just the blocks that give anything, once each, most first and then in the stock's order.
- An open block starts with the plan that the list has for it, with its panels numbered from 1. Every
  other slab follows once, as spare or with a reason that's true of it, or of a pair that it's in.
- A slab outside the plan is spare exactly when it could give a panel, or a pair with a neighbour
  that's outside the plan too. So any one spare slab can still be sold once the plan has been cut,
  though two may need the same neighbour.
- A slab is marked "Its partner is in the plan" exactly when it could give a pair only with a planned
  neighbour.
- A planned slab's usable stone is just what one panel or pair could be cut from, before any of the
  plan is cut. A spare slab's is the same, counting only pairs outside the plan.

For any order:
- A cutter who stands at the face that's named above a picture, and measures a panel's numbers from
  the named edge, marks just that panel, and it's good in the slab that's named.
- A pair is captioned and drawn from the earlier slab's back and the later one's front.
- The list and the open block are never left over from an earlier order, or an earlier stock.
- When the order changes with the list showing, the selection stays on its block if that fills the new
  order, or there's no valid order, and otherwise goes to the first row. So that change never leaves a
  short block selected while another fills the order. Scrolling that row into view is only tested.

For reading the stock again:
- It writes to no file.
- It changes neither the order, with its veins and mirroring, nor the current field.
- Either the stock becomes what was read from the file, by the rules above, or the stock and the open
  block stay as they were and a warning is set. That the right block stays open with a new stock is
  only tested.

All of these have the same limits:
- They trust the file. One that was cut short may load with fewer slabs or flaws.
- They take a block's slabs to share their bottom left corner, as seen from the front. A slab that has
  lost its left or bottom edge has to be measured from where that corner was, both for the file and for
  cutting. Mark the missing part as a flaw, along with any trim that the broken edge needs.
- A panel may touch a flaw or the trim, with no room left there for the saw.
- They don't cover reading the keys, or the last step onto the screen: wrapping the text, laying it
  out and drawing the pictures. Those are only tested.
- They don't rule out a panic, and they rely on the claims of Stet's CSV reader.

## What's only tested
- That a good file is accepted, that its separator is guessed, and that blocks keep the file's order.
- That a repeated slab number, a nameless block or a flaw outside its slab is refused, and the line
  and words of each complaint.
- That a stray quote can't join two rows into one, and that a block can't be split by a hidden
  character in its name, or by the case of a letter other than A to Z.
- Reading the typed fields, the keys, moving the selection, scrolling and jumping. That paging shows
  every block, and that Right and Left count from the first slab or pair in view.
- That `r` takes a good file, that no other key does, that it isn't typed into a field, and that it
  doesn't end the program. Which block it leaves open or selected, where it leaves the scrolling, and
  what it says.
- The heading's count, "only 7 of 12" and "and 9 more", and that a plan's measurements don't break in
  a range. That a tight row keeps its first slab or pair, and that it and an open block's title keep
  their shortfall.
- That a plan's panels are all drawn, with their numbers, and unlike their neighbours.
- Turning millimetres into cells, and the layout: that each slab and measurement reaches the screen,
  with each picture under its own caption. The same goes for the list's rows and all other wording.

The pictures, the list, the plans and the suitable slabs' captions are compared with a slow model of
the stone, from generated stock files to whole screens. That a block's slabs are in sawing order is
checked as it's loaded.

With 100,000 slabs of five flaws each, loading takes about 0.2 s and a key under half a second. With
500 slabs of 1,000 small flaws each, the slowest key takes about 1 s. Those are for quantity 1.

At quantity 999, with 200 blocks of 50 slabs and five flaws each, 1200x6 takes 0.1 to 0.3 s, and the
slowest size that was found about 0.5 s. Planning grows faster than the number of flaws, so on those
500 pitted slabs a small size can take over 20 s.
