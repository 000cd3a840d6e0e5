import ./fixtures { one_panel }

test "a size is a length and then a width" {
  size = each("2400x600", "2400 X 600", "2400×600", "2400*600", " 2400 600 ")
  expect Form { size }.read() == :complete(one_panel(2400, 600))
}

test "half a size isn't a mistake yet" {
  expect Form { size: each("", " ", "2400", "2400x") }.read() == :unfinished
}

test "anything but two whole numbers is refused" {
  size = each("2.4x1.2", "2,400x600", "0x600", "1x2x3", "-1x5", "24cm x 6cm", "1x1000000001")
  expect Form { size }.read() == :invalid
}

test "the order has all that was chosen" (order: Order) {
  Order { length, width, direction, is_mirrored, .. } = order
  expect Form { size: "{length}x{width}", direction, is_mirrored }.read()
    == :complete(Order { length, width, direction, is_mirrored })
}
