// A list that scrolls by rows, and says what's in view.
//
// ui.scroll_list only says which items are in view, even if all that's left of one is a blank row.
import extra/term_ui as ui
import extra/tui { Frame, Run, Style }

const wheel_rows = 3

// One of the list's items, and a row of it. It starts as the list's first row.
pub data Place { item: Int = 0, row: Int = 0 }

// Something to see in one row of an item. `owner` is the caller's number for what it's part of.
pub data Stroke { owner: Int, column: Int, row: Int, runs: List<Run> }

// The first row and the last that are in view, when a list of `count` items is given `rows`.
data Window { first: Place, last: Place, count: Int, rows: Size }

// The scrollbar's rows that are filled, which exclude `end`.
data Thumb { start: Int, end: Int }

// Shows the list from `top` in this many rows, and moves that for the keys and the wheel. Returns
// the lowest owner of what's in view. It asks for an item's height many times, so that has to be
// quick.
pub fn show(
  edit top: Place,
  count: Int,
  rows: Size,
  height: fn(Int) -> Int,
  strokes_of: fn(Int) -> List<Stroke>,
) -> Int? {
  require count > 0

  window = Window.new(top, count, rows, height)
  in_view = window.strokes(height, strokes_of)
  thumb = window.thumb(height)
  ui.control("list", width: :fill, height: :fill, _ => {
    ui.canvas((edit frame) => draw(edit frame, in_view, thumb))
    ui.on_event(event => {
      top = window.top_after(event, height) else return false
      true
    })
  })

  in_view.map(stroke => stroke.owner).min()
}

// Going by way of the bottom row keeps the screen full at the list's end.
fn Window.new(top: Place, count: Int, rows: Size, height: fn(Int) -> Int) -> Window {
  below = max(rows - 1, 0)
  last = moved(top, below, count, height)
  Window { first: moved(last, -below, count, height), last, count, rows }
}

// Goes down by this many rows, or up, but stops at the list's first row and its last.
fn moved(from: Place, by: Int, count: Int, height: fn(Int) -> Int) -> Place {
  // The list may have shrunk with the screen.
  var item = min(from.item, count - 1)
  var row = min(from.row, height(item) - 1) + by
  while row < 0 and item > 0 {
    item -= 1
    row += height(item)
  }

  while row >= height(item) and item < count - 1 {
    row -= height(item)
    item += 1
  }

  Place { item, row: row.clamp(0, height(item) - 1) }
}

// Returns what's in view, with its rows counted from the window's top.
fn Window.strokes(
  self,
  height: fn(Int) -> Int,
  strokes_of: fn(Int) -> List<Stroke>,
) -> List<Stroke> {
  var in_view = List<Stroke>(), offset = -@first.row
  for item in @first.item..=@last.item {
    for stroke in take strokes_of(item) {
      row = offset + stroke.row
      if 0 <= row < @rows { in_view.push(Stroke { ..stroke, row }) }
    }

    offset += height(item)
  }

  in_view
}

// There's none if the whole list is in view.
fn Window.thumb(self, height: fn(Int) -> Int) -> Thumb? {
  last_height = height(@last.item)
  shows_the_end = @last.item == @count - 1 and @last.row == last_height - 1
  if @first == Place {} and shows_the_end { return none }

  start = @bar_row(@first.item, @first.row, height(@first.item))
  end = @bar_row(@last.item, @last.row + 1, last_height)
  Thumb { start: min(start, max(@rows - 1, 0)), end: max(end, start + 1) }
}

// Returns the scrollbar's nearest row to this one. Tall and short items have equal shares of it.
fn Window.bar_row(self, item: Int, row: Int, height: Int) -> Int {
  (2 * (item * height + row) * @rows + @count * height) / (2 * @count * height)
}

fn draw(edit frame: Frame, strokes: [Stroke], thumb: Thumb?) {
  // Frame.put_row would drop the spaces at a row's end, which may be colored stone.
  for stroke in strokes {
    frame.put(stroke.column, stroke.row, "", Style {})
    for run in stroke.runs { frame.append(run.text, run.style) }
  }

  Thumb { start, end } = thumb else return
  for row in start..end { frame.put(frame.columns - 1, row, "┃", ui.theme().muted) }
}

// Returns none for an event that doesn't scroll.
fn Window.top_after(self, event: tui.Event, height: fn(Int) -> Int) -> Place? {
  match event {
    :key(:home, :plain) => Place {}
    :key(:end, :plain) => Place { item: @count - 1, row: height(@count - 1) - 1 }
    else => moved(@first, try rows_for(event, page: max(@rows - 1, 1)), @count, height)
  }
}

fn rows_for(event: tui.Event, page: Int) -> Int? {
  match event {
    :key(:down, :plain) => 1
    :key(:up, :plain) => -1
    :key(:page_down, :plain) => page
    :key(:page_up, :plain) => -page
    :mouse(mouse) if mouse.act is :scroll_down => wheel_rows
    :mouse(mouse) if mouse.act is :scroll_up => -wheel_rows
    else => none
  }
}
