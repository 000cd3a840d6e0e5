// The order as the salesperson has typed it so far.
import ./geometry { Length }
import ./order { Direction, Order }

pub data Form { size: Text = "", direction: Direction = :lengthwise, is_mirrored: Bool = false }

pub type Reading = unfinished | invalid | complete(Order)

// The size is a length and a width in whole millimetres, as in "2400x1200" or "2400 1200".
pub fn Form.read(self) -> Reading {
  spaced = @size.lower_ascii().replace("x", " ").replace("×", " ").replace("*", " ")
  match spaced.words().map(side) {
    [] | [some(_)] => :unfinished
    [some(length), some(width)] => {
      :complete(Order { length, width, direction: @direction, is_mirrored: @is_mirrored })
    }
    else => :invalid
  }
}

pub fn Form.order(self) -> Order? {
  if @read() is :complete(order) { order } else { none }
}

fn side(digits: Str) -> Length? { Length.of(try digits.parse_digits(10)) }

pub table next_direction(direction: Direction) -> Direction {
  :lengthwise => :crosswise
  :crosswise  => :either
  :either     => :lengthwise
}
