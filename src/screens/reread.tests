// The stock file is edited while the program runs, from the keys to the screen.
import system { FakeDisk }
import extra/tui { Frame }
import ./keys { down, escape, right }
import ./reading { heading, lines, selected }
import ./session { Running }
import ./stocks { sample }

with Fs, Disk, FileInfo, FileControl = FakeDisk.new()

fn save(stock: Str) { Fs.files["stock.csv"] = copy stock.bytes }

fn started(keys: Str, stock: Str = sample) -> Running {
  save(stock)
  var running = Running.new(stock)
  _ = running.press(keys)
  running
}

fn sample_without(start: Str) -> Text {
  sample.lines().filter(line => not line.starts_with(start)).join("\n")
}

fn notice(frame: Frame) -> Text { lines(frame)[22] }

test "a sold slab goes at r and not before, and the message lasts until the next key" {
  var running = started("m2400x900")
  before = running.press("")
  expect lines(before)[7] == "ST-207 Statuario 6 3200 × 1900 3+4, 4+5, 7+8"
  save(sample_without("ST-207,Statuario,4,"))
  expect running.press("mm").text() == before.text()

  after = running.press("r")
  expect lines(after)[7] == "ST-207 Statuario 5 3200 × 1900 7+8"
  expect notice(after) == "Stock read again: 8 blocks, 33 slabs"
  moved = running.press(down)
  expect not moved.text().contains("Stock read again") and selected(moved) == "ST-207"
}

test "an open block shows a new flaw, from its top" {
  var running = started("m2400x900\r" + right)
  save(sample.replace("2460 900 40 900", "2460 900 40 900; 1000 30 100 300"))
  open = running.press("r")
  expect heading(open).contains("Block CA-114, Calacatta Oro: 2 suitable pairs")
  expect lines(open)[5].starts_with("✓ Slab 1, back, 3000 × 1800 ✓ Slab 2, front")
  expect lines(open)[6]
    .starts_with("30–2430 from right, 330–1230 up 30–2430 from left, 330–1230 up")
  expect lines(running.press(escape))[6].ends_with("1800 1+2, 3+4")
}

test "an open block that moves in the file stays open, and selected" {
  var running = started("m2400x900{down}\r")
  before = running.press("")
  file = sample.lines()
  save((file[..1] + file[11..17] + file[1..11] + file[17..]).join("\n"))
  expect heading(running.press("r")).contains("Block ST-207")
  expect running.press("\t\t\t").text() == before.text()

  list = running.press(escape)
  expect lines(list)[6].starts_with("ST-207") and lines(list)[7].starts_with("CA-114")
  expect selected(list) == "ST-207"
}

test "the list comes back if the open block has left the file" {
  var running = started("m2400x900\r")
  save(sample_without("CA-114"))
  list = running.press("r")
  expect heading(list).contains("Suitable: 1 of 7 blocks") and selected(list) == "ST-207"
  expect notice(list) == "Stock read again: 7 blocks, 28 slabs"
}

test "typing goes on in the same field, and a new block is planned" {
  var running = started("1200x600\t1")
  save(sample + [1, 2, 3].map(number => "NEW-1,,{number},3000,1800,horizontal,30,\n").join(""))
  list = running.press("r2")
  expect lines(list)[1].starts_with("Size 1200x600 Quantity 12_")
  expect heading(list).contains("Suitable: 5 of 9 blocks")
  expect lines(list)[9].starts_with("PA-402") and lines(list)[11].starts_with("ST-212")
  expect lines(list)[10] == "NEW-1 3 3000 × 1800 1, 2, 3"
}

test "any key ends the message, even one that arrives with the r, but another r doesn't" {
  keys = each("", "m2400x900") + each("", "\r")
  key = each(down, right, escape, "\r", "\t", "1", "m", "\x1b[15~", "\x1b[200~1\x1b[201~")
  var with_r = started(keys), without = started(keys)
  expect notice(with_r.press("rr")) == "Stock read again: 8 blocks, 34 slabs"
  expect with_r.press("r" + key).text() == without.press(key).text()
}

const warning = "Couldn't read the file, so this is the old stock: "

test "none of a file with a mistake is taken, and nothing moves" {
  var running = started("m2400x900{down}" + each("", "\r" + right))
  before = running.press("")
  (stock, reason) = each(
    (sample_without("CA-114") + "\nX,,1,9,9,horizontal,0,crack", `line 30: the flaw "crack"`),
    (sample + "X,,1,30", "line 36: "),
    ("", "line 1: "),
  )
  save(stock)
  after = running.press("r")
  expect lines(after).join(" ").contains(warning + reason) and selected(after) == selected(before)
  for row in 0..7 {
    expect lines(after)[row].trim_suffix(" ┃") == lines(before)[row].trim_suffix(" ┃")
  }
}

test "the warning stays through other keys, until the file has been read" {
  var running = started("m2400x900")
  Fs.files.clear()
  expect lines(running.press("r")).join(" ").contains(warning + "stock.csv: no such file")
  expect running.press("{down}\rv\t2").text().contains(warning)

  save(sample_without("CA-114"))
  mended = running.press("r")
  expect notice(mended).starts_with("Stock read again: 7") and not mended.text().contains(warning)
}

test "a long mistake doesn't push the stock off the screen" {
  var running = started("")
  save(sample + "X,,1,9,9,horizontal,0," + "crack ".repeat(1000))
  screen = lines(running.press("r"))
  expect screen[20].starts_with(warning + "line 36:") and screen[13].starts_with("PA-402")
  expect screen[23].ends_with("q quit")
}

test "a name in the wrong case is a mistake at r too, until it's mended" {
  stock = "block,slab,length,height,veins,trim,flaws\nCA-1,1,3000,1800,horizontal,30,\n"
  cracked = ",1,3000,1800,horizontal,30,1500 0 40 1800\n"
  var running = started("2400x900", stock)
  save(stock + "ca-1" + cracked)
  refused = running.press("r")
  expect lines(refused).join(" ").contains(warning + `line 3: block "ca-1"`)
  expect heading(refused).contains("Suitable: 1 of 1 block")

  save(stock + "ca-2" + cracked)
  mended = running.press("r")
  expect heading(mended).contains("Suitable: 1 of 2 blocks") and not mended.text().contains(warning)
}
