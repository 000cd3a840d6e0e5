// Generated blocks and orders, whose names and numbers may be too wide for the screen.
import ./stocks { header, plain_block }

// A block of plain slabs, with names of any width and slab numbers of any length.
pub data Lot { letters: Letters, letter: Letter, stone: Letters, slabs: SlabCount, digits: Digits }
pub type Letters = Int where 0 <= it <= 45
pub type SlabCount = Int where 2 <= it <= 14
pub type Digits = Int where 1 <= it <= 19

pub table Letter | text: Str {
  narrow         | "n"
  wide           | "石"
  accented       | "e\u{301}"
}

pub fn Lot.name(self, at: Int) -> Text { "L{at}-" + @letter.text.repeat(@letters) }
pub fn Lot.first_number(self) -> Int { Int(10).pow(@digits - 1) }

pub fn Lot.can_give(self, is_mirrored: Bool) -> Int {
  4 * if is_mirrored { @slabs / 2 } else { @slabs }
}

pub fn file_of_lots(lots: [Lot]) -> Text {
  header
    + List
      .filled_by(lots.size, at => {
        lot = lots[at]
        plain_block(lot.name(at), lot.slabs, "s".repeat(lot.stone), lot.first_number())
      })
      .join("")
}

pub type Columns = Int where 40 <= it <= 130
pub type Quantity = Int where 1 <= it <= 60

pub fn order_keys(quantity: Int, is_mirrored: Bool) -> Text {
  "\t{quantity}\t\t" + if is_mirrored { "m1200x600" } else { "1200x600" }
}
