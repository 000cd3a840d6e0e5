import ./fixtures { plain_slab }

// Each letter names a block of one slab. A capital's is big enough for the order.
fn stock(names: Str) -> List<Block> {
  names.char_list().map(name => {
    length = if name is 'A'..='Z' { 1000 } else { 999 }
    Block { name: "{name.lower_ascii()}", stone: "", slabs: [plain_slab(length, 600)] }
  })
}

fn app_with(names: Str, selected: Size) -> App {
  var app = App.new(stock(names))
  app.set_form(Form { size: "1000x600" })
  app.selected = selected
  app
}

fn App.selected_name(self) -> Text? { @blocks.value[(try @list.matches.get(@selected)).block].name }

fn App.open_name(self) -> Text? { @blocks.value[try @opened?.block].name }

test "the selection follows its block's name, or else goes to the first row" {
  (names, selected) = each(("ABC", "b"), ("BCA", "b"), ("dCAB", "b"), ("bCA", "c"), ("CA", "c"))
  var app = app_with("ABC", selected: 1)
  app.restock(stock(names))
  expect app.selected_name() == selected and app.opened is none
}

test "an open block stays open while it's in the stock, even if it isn't listed" {
  var app = app_with("ABC", selected: 1)
  app.open_selected()
  app.restock(stock("CAb"))
  expect app.open_name() == "b" and app.selected_name() == "c"
  app.restock(stock("ACdB"))
  expect app.open_name() == "b" and app.selected_name() == "b"
  app.restock(stock("CA"))
  expect app.opened is none and app.selected_name() == "c"
}

test "the stock may empty and fill again, and the order stays" {
  var app = app_with("ABC", selected: 2)
  app.field = :saw
  app.restock([])
  expect app.list.matches.is_empty()
  app.restock(stock("ABC"))
  expect app.selected_name() == "a" and app.form.size == "1000x600" and app.field is :saw
}
