// The order as the salesperson has typed it so far.
import ./geometry { Length }
import ./order { Direction, Order, Quantity, SawWidth, usual_quantity, usual_saw }

pub data Form {
  size: Text = "",
  quantity: Text = "",
  saw: Text = "",
  direction: Direction = :lengthwise,
  is_mirrored: Bool = false,
}

// The parts of the form that are typed.
pub table Field | title: Str | columns: Size | next: Field | advice: Str {
  size          | "Size"     | 10            | :quantity   | "Type two whole numbers of mm, as in 2400x900"
  quantity      | "Quantity" | 4             | :saw        | "Type a whole number from 1 to 999"
  saw           | "Saw"      | 3             | :size       | "Type a whole number of mm from 0 to 50"
}

pub fn Form.typed(self, field: Field) -> edit Text {
  match field {
    :size => @size
    :quantity => @quantity
    :saw => @saw
  }
}

pub type Reading = unfinished | invalid(Field) | complete(Order)

// The size is a length and a width in whole millimetres, as in "2400x1200" or "2400 1200".
pub fn Form.read(self) -> Reading {
  spaced = @size.lower_ascii().replace("x", " ").replace("×", " ").replace("*", " ")
  sides = spaced.words().map(side)
  if sides is not ([] | [some(_)] | [some(_), some(_)]) { return :invalid(:size) }
  quantity = read_quantity(@quantity) else return :invalid(:quantity)
  saw = read_saw(@saw) else return :invalid(:saw)
  [some(length), some(width)] = sides else return :unfinished
  :complete(Order {
    length,
    width,
    direction: @direction,
    is_mirrored: @is_mirrored,
    quantity,
    saw,
  })
}

pub fn Form.order(self) -> Order? {
  if @read() is :complete(order) { order } else { none }
}

fn side(digits: Str) -> Length? { Length.of(try digits.parse_digits(10)) }

fn read_quantity(digits: Str) -> Quantity? {
  if digits.is_empty() { usual_quantity } else { Quantity.of(try digits.parse_digits(10)) }
}

fn read_saw(digits: Str) -> SawWidth? {
  if digits.is_empty() { usual_saw } else { SawWidth.of(try digits.parse_digits(10)) }
}

pub table next_direction(direction: Direction) -> Direction {
  :lengthwise => :crosswise
  :crosswise  => :either
  :either     => :lengthwise
}
