// Stock files that several subjects' tests load.
pub const sample: Str = embed "../../sample/quarry.csv"

// Block A's slabs 1 and 2 each have room for 2000 mm, but at opposite ends.
pub const three_blocks = """
  block,stone,slab,length,height,veins,trim,flaws
  A,Carrara,1,3000,1800,horizontal,50,900 0 10 1800
  A,Carrara,2,3000,1800,horizontal,50,2100 0 10 1800
  A,Carrara,3,3000,1800,horizontal,50,
  A,Carrara,5,3000,1800,horizontal,50,
  B,Nero,1,2500,1500,vertical,20,
  B,Nero,2,2500,1500,vertical,20,
  C,Verde,7,2200,1400,horizontal,20,
  """

pub const header = "block,stone,slab,length,height,veins,trim,flaws,face\n"

// The file's rows for a block of consecutive slabs. Each is given from its length on.
pub fn block_rows(name: Str, slabs: [Text], stone: Str = "", first: Int = 1) -> Text {
  List.filled_by(slabs.size, at => "{name},{stone},{first + at},{slabs[at]}\n").join("")
}

// The same for flawless slabs, each of which gives four panels of 1200x600.
pub fn plain_block(name: Str, slabs: Int, stone: Str = "", first: Int = 1) -> Text {
  block_rows(name, List.filled(slabs, "3000,1800,horizontal,30,,front"), stone, first)
}

// A whole file, which has just block A.
pub fn block_file(slabs: [Text], stone: Str = "") -> Text { header + block_rows("A", slabs, stone) }

pub fn long_names() -> Text {
  stone = "Calacatta Borghini Extra Select"
  header + [17, 18].map(lot => plain_block("Cava Gioia 2026 lot {lot}", 12, stone, 101)).join("")
}
