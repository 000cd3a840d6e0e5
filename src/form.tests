import ./fixtures { one_panel }

test "a size is a length and then a width" {
  size = each("2400x600", "2400 X 600", "2400×600", "2400*600", " 2400 600 ")
  expect Form { size }.read() == :complete(one_panel(2400, 600))
}

test "half a size isn't a mistake yet" {
  expect Form { size: each("", " ", "2400", "2400x") }.read() == :unfinished
}

test "anything but two whole numbers is refused" {
  size = each("2.4x1.2", "2,400x600", "0x600", "1x2x3", "-1x5", "24cm x 6cm", "1x1000000001")
  expect Form { size }.read() == :invalid(:size)
}

test "the order has all that was chosen" (order: Order) {
  Order { length, width, direction, is_mirrored, quantity, saw } = order
  form = Form {
    size: "{length}x{width}",
    quantity: "{quantity}",
    saw: "{saw}",
    direction,
    is_mirrored,
  }

  expect form.read() == :complete(order)
}

test "an empty quantity is 1, and an empty saw is 5" {
  expect Form { size: "9x9" }.read() is :complete(order) and order.quantity == 1 and order.saw == 5
}

test "a quantity or a saw has to be a whole number in range, even before there's a size" {
  size = each("9x9", "")
  garbled = ["2x", "3.5", "-1", "+1", " ", "1 2", "99999999999999999999"]
  for quantity in garbled[..] + ["0", "1000"] {
    expect Form { size, quantity }.read() == :invalid(:quantity)
  }

  for saw in garbled[..] + ["51"] { expect Form { size, saw }.read() == :invalid(:saw) }
}
