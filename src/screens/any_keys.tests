// Generated keys, on screens of any size.
import ./keys { backspace, down, end, escape, left, right }
import ./session { screen_after }

type Side = Int where 0 <= it <= 90
type Press = Int where 0 <= it < 17

test "no keys or screen size make it panic" (presses: List<Press>, columns: Side, rows: Side) {
  keys = ["1", "600", "x", "2000x600", "c", "v", "m", "\r", escape, backspace, down, end][..]
    + ["\t", right, left, "2000x600\t12\r", "90x60\t999\r"]
  _ = screen_after(presses.first_items(12).map(press => keys[press]).join(""), (columns, rows / 3))
}
