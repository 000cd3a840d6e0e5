// Right and Left in an open block, from wherever scrolling has got to.
import extra/tui { Frame }
import ./session { Running, frame_of }

const sample: Str = embed "../sample/quarry.csv"
const right = "\x1b[C"
const left = "\x1b[D"
const end = "\x1b[F"
const page_down = "\x1b[6~"

test "a blank row at the top isn't part of the slabs before it" {
  (keys, title) = each(
    ("m1200x600\t12\r{end}{left}", "Slab 3, back"),
    ("\r{page_down}{right}", "Slab 4, front"),
    ("m2400x900\r{page_down}{right}", "Slab 3, back"),
  )
  top = frame_of(sample, keys, (80, 24)).text().lines()[5]
  expect top.cut_text("Slab").1 is some(rest) and "Slab{rest}".starts_with(title)
}
