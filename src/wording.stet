// How orders, blocks and slabs are put into words.
import extra/tui
import ./open_block { OpenBlock }
import ./order { Order }
import ./plan { Share, falls_short, total }
import ./search { Stack }
import ./stock { Block, Slab }

pub fn order_summary(order: Order) -> Text {
  panels = match (order.quantity, order.is_mirrored) {
    (1, false) => "One panel"
    (1, true) => "Two mirrored panels"
    (quantity, false) => "{quantity} panels"
    (quantity, true) => "{quantity} mirrored pairs"
  }

  veins = match order.direction {
    :lengthwise => "veins along the {order.length} mm side"
    :crosswise => "veins along the {order.width} mm side"
    :either => "veins any way"
  }

  "{panels} of {order.length} × {order.width} mm, {veins}"
}

pub fn offers_title(order: Order) -> Text {
  kind = if order.needs_plan() { "Planned" } else { "Suitable" }
  "{kind} {if order.is_mirrored { "pairs" } else { "slabs" }}"
}

// Such as "only 7 of 8", for a row and an open block alike. It's none if the plan fills the order.
pub fn shortfall(plan: [Share], order: Order) -> Text? {
  if not falls_short(plan, order) { return none }
  given = total(plan)
  if given == 0 { "none of {order.quantity}" } else { "only {given} of {order.quantity}" }
}

// Such as "4" for a slab, or "4+5" for a pair.
pub fn stack_numbers(stack: Stack, block: Block) -> Text {
  var numbers = ""
  for at, slab in stack.slabs(block) {
    if at > 0 { numbers.push('+') }
    numbers.add_int(slab.number)
  }

  numbers
}

// Follows these names with a count of the others, if there are any, as in "1, 2" and "and 9 more".
pub fn with_more(take names: Text, others: Int) -> List<Text> {
  if others == 0 { [names] } else { [names, "and {others} more"] }
}

// Names as many as fit in these columns, and counts the rest, as in "1, 2, 3 and 9 more". It's none
// if there's no room to name the first.
pub fn stack_list(stacks: [Stack], block: Block, columns: Int) -> Text? {
  var names = "", best: Text? = none
  for at, stack in stacks {
    if at > 0 { names.add(", ") }
    names.add(stack_numbers(stack, block))
    if names.size > columns { return best }
    shortened = with_more(names, stacks.size - at - 1).join(" ")
    if shortened.size <= columns { best = shortened }
  }

  names
}

pub fn stock_size(blocks: [Block]) -> Text {
  slabs = blocks.sum(block => block.slabs.size)
  "{blocks.size.with_noun("block", "blocks")}, {slabs.with_noun("slab", "slabs")}"
}

pub fn largest_size(block: Block) -> Text {
  slab = block.slabs.max_by(each_slab => each_slab.length * each_slab.height) else return ""
  "{slab.length} × {slab.height}"
}

pub fn block_title(block: Block, open: OpenBlock, order: Order?, columns: Int) -> Text {
  name = if block.stone.is_empty() { block.name } else { "{block.name}, {block.stone}" }
  if order is some(wanted) and open.plan is some(plan) {
    return plan_title("Block {name}", plan, wanted, columns)
  }

  suitable = open.findings.count(finding => finding.outcome is :fits(_, _))
  count = match order?.is_mirrored {
    none => block.slabs.size.with_noun("slab", "slabs")
    some(false) => suitable.with_noun("suitable slab", "suitable slabs")
    some(true) => suitable.with_noun("suitable pair", "suitable pairs")
  }

  "Block {name}: {count}"
}

// Follows the name with "12 panels from 4 slabs", or "only 7 of 8 pairs from 4 slabs". A title
// that's too long loses its end, so the name is cut where it would push a shortfall out of these
// columns.
fn plan_title(name: Str, plan: [Share], order: Order, columns: Int) -> Text {
  slabs = plan.sum(share => share.stack.last - share.stack.first + 1)
  unit = if order.is_mirrored { "pairs" } else { "panels" }
  source = if slabs == 0 { "" } else { " from {slabs.with_noun("slab", "slabs")}" }
  amount = shortfall(plan, order) else return "{name}: {order.quantity} {unit}{source}"
  room = max(columns - ": {amount}…".char_count(), 0)
  "{tui.truncate(name, room)}: {amount} {unit}{source}"
}

// Breaks a panel's measurements to fit, at the comma and then at spaces. Left to itself, the widget
// would also break at the dash in a range.
pub fn folded(line: Str, columns: Int) -> Text {
  if line.char_count() <= columns { return line }
  var lines = List<Text>()
  for phrase in line.replace(", ", ",\n").lines() {
    for at, word in phrase.words().list() {
      if at > 0
          and edit lines.last() is some(last)
          and last.char_count() + word.char_count() < columns {
        last.add(" {word}")
      } else {
        lines.push(word)
      }
    }
  }

  lines.join("\n")
}

pub fn slab_summary(slab: Slab) -> Text {
  "{slab.flaws.size.with_noun("flaw", "flaws")}, {slab.veins.name} veins"
}
