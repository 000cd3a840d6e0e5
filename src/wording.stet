// How orders, blocks and slabs are put into words.
import extra/tui
import ./order { Order }
import ./search { Stack }
import ./stock { Block, Slab }
import ./survey { Finding }

pub fn order_summary(order: Order) -> Text {
  panels = match (order.quantity, order.is_mirrored) {
    (1, false) => "One panel"
    (1, true) => "Two mirrored panels"
    (quantity, false) => "{quantity} panels"
    (quantity, true) => "{quantity} mirrored pairs"
  }

  veins = match order.direction {
    :lengthwise => "veins along the {order.length} mm side"
    :crosswise => "veins along the {order.width} mm side"
    :either => "veins any way"
  }

  "{panels} of {order.length} × {order.width} mm, {veins}"
}

pub fn offers_title(order: Order) -> Text {
  kind = if order.needs_plan() { "Planned" } else { "Suitable" }
  "{kind} {if order.is_mirrored { "pairs" } else { "slabs" }}"
}

pub fn shortfall(given: Int, order: Order) -> Text { "only {given} of {order.quantity}" }

// Such as "4" for a slab, or "4+5" for a pair.
pub fn stack_numbers(stack: Stack, block: Block) -> Text {
  stack.slabs(block).map(slab => "{slab.number}").join("+")
}

pub fn more(count: Int) -> Text { "and {count} more" }

// Names as many as fit in these columns, and counts the rest, as in "1, 2, 3 and 9 more". It's none
// if there's no room to name the first.
pub fn stack_list(stacks: [Stack], block: Block, columns: Int) -> Text? {
  var names = "", best: Text? = none
  for at, stack in stacks {
    if at > 0 { names.add(", ") }
    names.add(stack_numbers(stack, block))
    if names.size > columns { return best }
    shortened = "{names} {more(stacks.size - at - 1)}"
    if shortened.size <= columns { best = shortened }
  }

  names
}

pub fn stock_size(blocks: [Block]) -> Text {
  slabs = blocks.sum(block => block.slabs.size)
  "{blocks.size.with_noun("block", "blocks")}, {slabs.with_noun("slab", "slabs")}"
}

pub fn largest_size(block: Block) -> Text {
  slab = block.slabs.max_by(each_slab => each_slab.length * each_slab.height) else return ""
  "{slab.length} × {slab.height}"
}

pub fn block_title(block: Block, findings: [Finding], order: Order?, columns: Int) -> Text {
  name = if block.stone.is_empty() { block.name } else { "{block.name}, {block.stone}" }
  if order is some(wanted) and wanted.needs_plan() {
    return plan_title("Block {name}", findings, wanted, columns)
  }

  suitable = findings.count(finding => finding.outcome is :fits(_, _))
  count = match order?.is_mirrored {
    none => block.slabs.size.with_noun("slab", "slabs")
    some(false) => suitable.with_noun("suitable slab", "suitable slabs")
    some(true) => suitable.with_noun("suitable pair", "suitable pairs")
  }

  "Block {name}: {count}"
}

// Follows the name with "12 panels from 4 slabs", or "only 7 of 8 pairs from 4 slabs". A title
// that's too long loses its end, so the name is cut where it would push a shortfall out of these
// columns.
fn plan_title(name: Str, findings: [Finding], order: Order, columns: Int) -> Text {
  var given = 0, slabs = 0
  for finding in findings {
    if finding.outcome is :planned(_, panels, _) {
      given += panels.size
      slabs += finding.stack.last - finding.stack.first + 1
    }
  }

  unit = if order.is_mirrored { "pairs" } else { "panels" }
  source = if given == 0 { "" } else { " from {slabs.with_noun("slab", "slabs")}" }
  if given == order.quantity { return "{name}: {given} {unit}{source}" }

  amount = if given == 0 { "none of {order.quantity}" } else { shortfall(given, order) }
  room = max(columns - ": {amount}…".char_count(), 0)
  "{tui.truncate(name, room)}: {amount} {unit}{source}"
}

// Breaks a panel's measurements to fit, at the comma and then at spaces. Left to itself, the widget
// would also break at the dash in a range.
pub fn folded(line: Str, columns: Int) -> Text {
  if line.char_count() <= columns { return line }
  var lines = List<Text>()
  for phrase in line.replace(", ", ",\n").lines() {
    for at, word in phrase.words().list() {
      if at > 0
          and edit lines.last() is some(last)
          and last.char_count() + word.char_count() < columns {
        last.add(" {word}")
      } else {
        lines.push(word)
      }
    }
  }

  lines.join("\n")
}

pub fn slab_summary(slab: Slab) -> Text {
  "{slab.flaws.size.with_noun("flaw", "flaws")}, {slab.veins.name} veins"
}
