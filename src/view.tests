// A Session runs the view with no terminal.
import extra/tui { Frame }
import ./stock_file

const down = "\x1b[B"
const backspace = "\x7f"

// Block A's slabs 1 and 2 each have room for 2000 mm, but at opposite ends.
const stock_text = """
  block,stone,slab,length,height,veins,trim,flaws
  A,Carrara,1,3000,1800,horizontal,50,900 0 10 1800
  A,Carrara,2,3000,1800,horizontal,50,2100 0 10 1800
  A,Carrara,3,3000,1800,horizontal,50,
  A,Carrara,5,3000,1800,horizontal,50,
  B,Nero,1,2500,1500,vertical,20,
  B,Nero,2,2500,1500,vertical,20,
  C,Verde,7,2200,1400,horizontal,20,
  """

fn render(edit session: ui.Session, edit app: App) -> Frame {
  session.render((edit provider) => with ui.View = edit provider { show(edit app) })
}

fn frame_after(keys: Str, size: (Int, Int) = (80, 24), stock: Str = stock_text) -> Frame {
  var app = App.new(stock_file.parse(stock)), session = ui.Session.new(size)
  _ = render(edit session, edit app)
  session.send_keys(keys, uses_alt: false)
  render(edit session, edit app)
}

fn screen_after(keys: Str) -> Text { frame_after(keys).text() }

// Returns the table's rows, without the border or the spacing.
fn rows_after(keys: Str) -> List<Text> {
  screen_after(keys)
    .lines()
    .map(line => line.replace("│", "").words().list().join(" "))
    .filter(line => ["A ", "B ", "C "].any(start => line.starts_with(start)))
}

test "every block is listed until there's a size" {
  keys = each("", "2000x")
  expect screen_after(keys).contains("In stock: 3 blocks")
  expect rows_after(keys)
    == ["A Carrara 4 3000 × 1800", "B Nero 2 2500 × 1500", "C Verde 1 2200 × 1400"]
}

test "typing a size narrows the blocks" {
  expect screen_after("2000x600").contains("Suitable: 2 of 3 blocks")
  expect screen_after("2000x600")
    .contains("One panel of 2000 × 600 mm, veins along the 2000 mm side")
  expect rows_after("2000x600") == ["A Carrara 4 3000 × 1800 1, 2, 3, 5", "C Verde 1 2200 × 1400 7"]
}

test "m asks for a mirrored pair, and then for one panel again" {
  expect rows_after("2000x600m") == ["A Carrara 4 3000 × 1800 2+3"]
  expect screen_after("2000x600mm") == screen_after("2000x600")
}

test "v goes through the vein directions" {
  expect screen_after("2000x600v").contains("veins along the 600 mm side")
  expect rows_after("2000x600v") == ["B Nero 2 2500 × 1500 1, 2"]
  expect rows_after("2000x600vv").size == 3
  expect screen_after("2000x600vvv") == screen_after("2000x600")
}

test "the size can be corrected, cleared or pasted" {
  keys = each("2000x6009{backspace}", "5x5c2000x600", "\x1b[200~2000x600\r\x1b[201~")
  expect screen_after(keys) == screen_after("2000x600")
}

test "a size in metres is refused, and not read as millimetres" {
  expect screen_after("2.4x1.2").contains("Type two whole numbers of mm")
  expect not screen_after("2.4x1.2").contains("Suitable")
}

test "it says so when there's nothing to list" {
  expect screen_after("9000x600").contains("No block can fill this order")
  expect frame_after("", stock: stock_text.lines()[0]).text().contains("has no slabs")
}

test "the selection stays on its block as the list narrows" {
  expect ui.highlighted_text(frame_after("{down}{down}2000x600")).contains("Verde")
}
