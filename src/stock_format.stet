// What a stock file means, as README.md describes it. Only stock_file's claims use this, and it
// shares no code with that module.
import csv
import ./geometry { Rect, covers }
import ./stock { Block, Face, Slab, in_stone }

pub spec data Row { columns: List<List<u8>>, cells: List<List<u8>> }

// A column that's left out reads as blank.
pub spec fn Row.cell(self, column: [u8]) -> [u8] {
  at = @columns.find_where(name => name == column) else return ""
  cell = @cells.get(at) else return ""
  cell.trim()
}

pub spec fn is_blank(text: [u8]) -> Bool {
  every code in utf8_chars(text) { is_blank_char(code) }
}

// Whether the entry is "left bottom length height", and `flaw` is just the stone that this covers
// for someone who's looking at this face of a slab that's `span` long.
pub spec fn marks_flaw(entry: [u8], span: Int, face: Face, flaw: Rect) -> Bool {
  opaque
  [first, second, third, fourth] = entry.trim().word_list() else return false
  (some(left), some(bottom)) = (parsed_int(first), parsed_int(second)) else return false
  (some(length), some(height)) = (parsed_int(third), parsed_int(fourth)) else return false
  every across: Int, up: Int {
    (left <= across < left + length and bottom <= up < bottom + height)
      == covers(flaw, in_stone(span, face, across), up)
  }
}

// Whether `flaws` has each flaw that the cell lists, and no other.
pub spec fn lists_flaws(cell: [u8], span: Int, face: Face, flaws: [Rect]) -> Bool {
  every entry in cell.parts(';') {
    is_blank(entry) or any flaw in flaws { marks_flaw(entry, span, face, flaw) }
  }
    and every flaw in flaws {
      any entry in cell.parts(';') { marks_flaw(entry, span, face, flaw) }
    }
}

pub spec fn Row.describes(self, slab: Slab) -> Bool {
  opaque
  face = @cell("face").lower_ascii()
  parsed_int(@cell("slab")) == slab.number
    and parsed_int(@cell("length")) == slab.length
    and parsed_int(@cell("height")) == slab.height
    and parsed_int(@cell("trim")) == slab.trim
    and @cell("veins").lower_ascii() == slab.veins.name
    and (face == slab.measured_on.name or (face == "" and slab.measured_on is :front))
    and lists_flaws(@cell("flaws"), slab.length, slab.measured_on, slab.flaws)
}

// Whether the header has each column that's needed, none twice, and none that would go unread.
pub spec fn are_the_columns(columns: [List<u8>]) -> Bool {
  needed = ["block", "slab", "length", "height", "veins", "trim", "flaws"]
  every name in needed { columns.has(name) }
    and every name in columns { needed.has(name) or name == "stone" or name == "face" }
    and every later in 0..columns.size {
      every earlier in 0..later { columns[earlier] != columns[later] }
    }
}

// A short row may have lost its flaws, and a long one may have flaws that would go unread.
pub spec fn are_whole(rows: [Row]) -> Bool {
  every row in rows { row.cells.size == row.columns.size }
}

pub spec fn Row.is_blank(self) -> Bool {
  every cell in @cells { is_blank(cell) }
}

// Whether the row is for this slab, in a block with this name and stone.
pub spec fn Row.is_for(self, name: [u8], stone: [u8], slab: Slab) -> Bool {
  opaque
  @cell("block") == name and @cell("stone") == stone and @describes(slab)
}

// Whether each row is a slab of the block that it names, each slab is from such a row, and no block
// is split in two, even by a name in the wrong case.
pub spec fn is_stock_of(blocks: [Block], rows: [Row]) -> Bool {
  every row in rows {
    row.is_blank() or any block in blocks {
      any slab in block.slabs { row.is_for(block.name, block.stone, slab) }
    }
  }
    and every block in blocks {
      every slab in block.slabs {
        any row in rows { row.is_for(block.name, block.stone, slab) }
      }
    }
    and every later in 0..blocks.size {
      every earlier in 0..later {
        blocks[earlier].name.lower_ascii() != blocks[later].name.lower_ascii()
      }
    }
}

pub spec fn is_stock_in(blocks: [Block], text: [u8], separator: u8) -> Bool {
  table = csv.table_of(csv.without_bom(text, true), separator)
  header = table.first() else return false
  columns = header.map(name => name.trim().lower_ascii())
  rows = table[1..].map(cells => Row { columns, cells })
  are_the_columns(columns) and are_whole(rows) and is_stock_of(blocks, rows)
}
