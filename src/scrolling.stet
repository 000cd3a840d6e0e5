// A list that scrolls by rows, and says what's in view.
//
// ui.scroll_list only says which items are in view, even if all that's left of one is a blank row.
import extra/term_ui as ui
import extra/tui { Frame, Run, Style }

const wheel_rows = 3

// One of the list's items, and a row of it.
pub type Place = (Int, Int)

// Something to see in one row of an item. `owner` is the caller's number for what it's part of.
pub data Stroke { owner: Int, column: Int, row: Int, runs: List<Run> }

// Goes down by this many rows, or up, but stops at the list's first row and its last.
fn moved(from: Place, by: Int, count: Int, height: fn(Int) -> Int) -> Place {
  // The list may have shrunk with the screen.
  var item = min(from.0, count - 1)
  var row = min(from.1, height(item) - 1) + by
  while row < 0 and item > 0 {
    item -= 1
    row += height(item)
  }

  while row >= height(item) and item < count - 1 {
    row -= height(item)
    item += 1
  }

  (item, row.clamp(0, height(item) - 1))
}

// Shows the list from `top` in this many rows, and moves that for the keys and the wheel. Returns
// the lowest owner of what's in view.
pub fn show(
  edit top: Place,
  count: Int,
  rows: Size,
  measure: fn(Int) -> Int,
  strokes_of: fn(Int) -> List<Stroke>,
) -> Int? {
  require count > 0

  var heights = Map<Int, Int>()
  below = max(rows - 1, 0)

  // Going by way of the bottom row keeps the screen full at the list's end.
  last = moved(top, below, count, item => heights.get_or_insert_by(item, () => measure(item)))
  first = moved(last, -below, count, item => heights.get_or_insert_by(item, () => measure(item)))
  (first_item, first_row) = first
  (last_item, last_row) = last

  var in_view = List<Stroke>(), offset = -first_row
  for item in first_item..=last_item {
    for stroke in take strokes_of(item) {
      row = offset + stroke.row
      if 0 <= row < rows { in_view.push(Stroke { ..stroke, row }) }
    }

    offset += heights[item]
  }

  thumb_start = bar_row(first_item, first_row, heights[first_item], count, rows)
  thumb_end = bar_row(last_item, last_row + 1, heights[last_item], count, rows)
  is_whole = first == (0, 0) and last_item == count - 1 and offset <= rows
  ui.control("list", width: :fill, height: :fill, _ => {
    ui.canvas((edit frame) => {
      // Frame.put_row would drop the spaces at a row's end, which may be colored stone.
      for stroke in in_view {
        frame.put(stroke.column, stroke.row, "", Style {})
        for run in stroke.runs { frame.append(run.text, run.style) }
      }

      if is_whole { return }
      for row in min(thumb_start, below)..max(thumb_end, thumb_start + 1) {
        frame.put(frame.columns - 1, row, "┃", ui.theme().muted)
      }
    })

    ui.on_event(event => {
      top = match event {
        :key(:home, :plain) => (0, 0)
        :key(:end, :plain) => (count - 1, measure(count - 1) - 1)
        else => {
          by = rows_for(event, max(below, 1)) else return false
          moved(first, by, count, item => heights.get_or_insert_by(item, () => measure(item)))
        }
      }

      true
    })
  })

  in_view.map(stroke => stroke.owner).min()
}

fn rows_for(event: tui.Event, page: Int) -> Int? {
  match event {
    :key(:down, :plain) => 1
    :key(:up, :plain) => -1
    :key(:page_down, :plain) => page
    :key(:page_up, :plain) => -page
    :mouse(mouse) if mouse.act is :scroll_down => wheel_rows
    :mouse(mouse) if mouse.act is :scroll_up => -wheel_rows
    else => none
  }
}

// Returns the scrollbar's nearest row to this one. Tall and short items have equal shares of it.
fn bar_row(item: Int, row: Int, height: Int, count: Int, rows: Int) -> Int {
  (2 * (item * height + row) * rows + count * height) / (2 * count * height)
}
