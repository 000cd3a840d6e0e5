// The state of the interface, and what the salesperson can do to it.
import ./block_table { BlockTable }
import ./form { Field, Form }
import ./gallery { Position }
import ./listing { Match, is_listing, listed_plan, lists, promised_by }
import ./open_block { OpenBlock, is_opened, is_safe_to_cut, open_block }
import ./plan_survey { each_panel_is_shown, panels_shown }
import ./stock { Block }
import ./survey { shows_as_suitable }

// What came of reading the stock file again.
pub type Notice = read_again | not_read(reason: Text)

// The event loop copies the state at each key, so its large parts are frozen.
pub type App {
  pub readonly blocks: Frozen<List<Block>>,
  pub readonly form: Form,

  // These are worked out from the stock and the form, and `refresh` keeps them up to date.
  pub readonly list: Frozen<BlockTable>,
  pub readonly opened: Frozen<OpenBlock>? = none,

  pub selected: Size = 0,                // a row of the list
  pub position: Position = Position {},  // how far the open block has been scrolled
  pub field: Field = :size,              // where typing goes
  pub notice: Notice? = none,
}
  // The stock stays as it was loaded, until `restock` replaces it. This holds for every other
  // caller of `refresh`.
  claim every method except [restock, refresh] { @blocks == old @blocks }

  // The list is never left over from an earlier order, or an earlier stock.
  claim @list.value == BlockTable.new(@blocks.value, @form.order())

  // It follows the rules, for the order that's in the form.
  claim is_listing(@list.matches, @blocks.value, @form.order())

  // The same goes for the pictures.
  claim if @opened is some(open) {
    open.block < @blocks.size
      and open.value == open_block(@blocks.value, @list.matches, open.block, @form.order())
  }

  claim if @opened is some(open) {
    open.block < @blocks.size
      and is_opened(
        open.findings,
        @blocks.value[open.block],
        @form.order(),
        listed_plan(@list.matches, open.block),
      )
  }

  // So whatever it tells a cutter to cut is good.
  claim if @opened is some(open) {
    open.block < @blocks.size and every finding in open.findings {
      is_safe_to_cut(finding, @blocks.value[open.block], @form.order())
    }
  }

// Whether a listed block gives too few. Until there's an order, none does.
spec fn is_short(found: Match, form: Form) -> Bool {
  form.order() is some(order) and order.quantity > 1 and promised_by(found) < order.quantity
}

pub fn App.new(take blocks: List<Block>) -> App {
  claim result.blocks.value == blocks

  list = Frozen.of(BlockTable.new(blocks, Form {}.order()))
  App { blocks: Frozen.of(blocks), form: Form {}, list }
}

// Takes a stock and a form, and works out again all that follows from them. `current` is the block
// to select if it's listed, and to keep open if one is.
fn App.refresh(edit self, take blocks: Frozen<List<Block>>, form: Form, current: Size?) {
  was_open = @opened is not none
  @blocks = blocks
  @form = form
  @list = Frozen.of(BlockTable.new(@blocks.value, form.order()))
  @selected = @list.matches.find_where(found => found.block == current) else 0
  @opened = none
  if was_open and current is some(block) { @open(block) }
}

// Another order or stock sorts a block's slabs differently, so it's always shown from its top.
fn App.open(edit self, block: Size) {
  @opened = Frozen.of(open_block(@blocks.value, @list.matches, block, @form.order()))
  @position = Position {}
}

// The open block, or else the selected one.
fn App.current_block(self) -> Size? { @opened?.block else @list.matches.get(@selected)?.block }

fn App.current_name(self) -> Text? { @blocks.value[try @current_block()].name }

fn App.has_short_selection(self) -> Bool {
  @form.order() is some(order)
    and @list.matches.get(@selected) is some(found)
    and found.falls_short(order)
}

// An open block stays open even if it's no longer listed, and shows why.
pub fn App.set_form(edit self, form: Form) {
  claim @form == form

  // The open block is the selected one whenever it's listed.
  claim every found in @list.matches {
    if @opened?.block == found.block { @list.matches.get(@selected)?.block == found.block }
  }

  // With the list showing, the selection stays on a block that isn't short, or else goes to the
  // top.
  claim if @opened is none {
    before = (old @list).matches.get(old @selected)?.block
    if any found in @list.matches { found.block == before and not is_short(found, form) } {
      @list.matches.get(@selected)?.block == before
    } else {
      @selected == 0
    }
  }

  // The harm that must never happen: Enter opens a short block, though another fills the order.
  claim if @opened is none and any found in @list.matches { not is_short(found, form) } {
    @list.matches.get(@selected) is some(chosen) and not is_short(chosen, form)
  }

  @refresh(@blocks, form, @current_block())

  // The first row fills the order if any does.
  if @opened is none and @has_short_selection() { @selected = 0 }
}

// Blocks may have moved in the file, so the selected one and the open one are found by name.
pub fn App.restock(edit self, take blocks: List<Block>) {
  claim @blocks.value == old blocks

  // The harm that must never happen: the order has to be typed again.
  claim @form == old @form and @field == old @field

  // An open block stays open just if the stock still has one of its name.
  claim (@opened is not none)
    == (old @opened is not none
      and any block in @blocks.value { block.name == (old self).current_name() })

  claim if @opened is some(open) { @blocks.value[open.block].name == (old self).current_name() }

  name = @current_name()
  current = blocks.find_where(block => block.name == name)
  @refresh(Frozen.of(blocks), @form, current)
}

pub fn App.open_selected(edit self) {
  claim if (old @list).matches.get(old @selected) is some(found) { @opened?.block == found.block }

  if @list.matches.get(@selected) is some(found) { @open(found.block) }
}

pub fn App.close_block(edit self) { @opened = none }

// The harm that must never happen: the salesperson promises a slab or a pair from the list, and the
// open block denies it, or the other way round.
pub proof fn the_open_block_agrees_with_the_list(app: App, first: Int, last: Int) {
  claim if app.opened is some(open) and app.form.order() is some(order) and not order.needs_plan() {
    shows_as_suitable(open.findings, first, last)
      == lists(app.list.matches, open.block, first, last)
  }
}

// The same for several panels: the open block has more or fewer than its row promised.
pub proof fn the_open_plan_has_what_the_list_promised(app: App, found: Match) {
  require app.list.matches.has(found)
  claim if app.opened is some(open)
      and open.block == found.block
      and app.form.order() is some(order)
      and order.needs_plan() {
    panels_shown(open.findings) == promised_by(found)
  }

  open = app.opened else return
  order = app.form.order() else return
  if open.block == found.block and order.needs_plan() and found.answer is :plan(plan) {
    each_panel_is_shown(open.findings, app.blocks.value[open.block], order, plan)
  }
}
