// The state of the interface, and what the salesperson can do to it.
import ./block_table { Needs, needs_of }
import ./form { Field, Form }
import ./gallery { Position }
import ./listing { Match, is_listing, listed_plan, lists, matches_for, promised_by }
import ./open_block { OpenBlock, is_opened, is_safe_to_cut, open_block }
import ./plan_survey { each_panel_is_shown, panels_shown }
import ./stock { Block }
import ./survey { shows_as_suitable }

// What came of reading the stock file again.
pub type Notice = read_again | not_read(reason: Text)

// The event loop copies the state at each key, so its large parts are frozen.
pub type App {
  pub readonly blocks: Frozen<List<Block>>,
  pub readonly form: Form,
  pub readonly matches: Frozen<List<Match>>,
  pub readonly needs: Needs,  // how wide the list's columns have to be for all of its rows
  pub readonly opened: Frozen<OpenBlock>? = none,
  pub selected: Size = 0,                // a position in `matches`
  pub position: Position = Position {},  // how far the open block has been scrolled
  pub field: Field = :size,              // where typing goes
  pub notice: Notice? = none,
}
  // The stock stays as it was loaded, until `restock` replaces it.
  claim every method except [restock] { @blocks == old @blocks }

  // The list is never left over from an earlier order, or an earlier stock.
  claim @matches.value == matches_for(@blocks.value, @form.order())
  claim @needs == needs_of(@blocks.value, @matches.value, @form.order())

  // It follows the rules, for the order that's in the form.
  claim is_listing(@matches.value, @blocks.value, @form.order())

  // The same goes for the pictures.
  claim if @opened is some(open) {
    open.block < @blocks.size
      and open.value == open_block(@blocks.value, @matches.value, open.block, @form.order())
  }

  claim if @opened is some(open) {
    open.block < @blocks.size
      and is_opened(
        open.findings,
        @blocks.value[open.block],
        @form.order(),
        listed_plan(@matches.value, open.block),
      )
  }

  // So whatever it tells a cutter to cut is good.
  claim if @opened is some(open) {
    open.block < @blocks.size and every finding in open.findings {
      is_safe_to_cut(finding, @blocks.value[open.block], @form.order())
    }
  }

// Whether a listed block gives too few. Until there's an order, none does.
spec fn is_short(found: Match, form: Form) -> Bool {
  form.order() is some(order) and order.quantity > 1 and promised_by(found) < order.quantity
}

pub fn App.new(take blocks: List<Block>) -> App {
  claim result.blocks.value == blocks

  matches = Frozen.of(matches_for(blocks, Form {}.order()))
  needs = needs_of(blocks, matches.value, Form {}.order())
  App { blocks: Frozen.of(blocks), form: Form {}, matches, needs }
}

// An open block stays open even if it's no longer listed, and shows why.
pub fn App.set_form(edit self, form: Form) {
  claim @form == form

  // The open block is the selected one whenever it's listed.
  claim every found in @matches.value {
    if @opened?.block == found.block { @matches.value.get(@selected)?.block == found.block }
  }

  // With the list showing, the selection stays on a block that isn't short, or else goes to the
  // top.
  claim if @opened is none {
    before = (old @matches).value.get(old @selected)?.block
    if any found in @matches.value { found.block == before and not is_short(found, form) } {
      @matches.value.get(@selected)?.block == before
    } else {
      @selected == 0
    }
  }

  // The harm that must never happen: Enter opens a short block, though another fills the order.
  claim if @opened is none and any found in @matches.value { not is_short(found, form) } {
    @matches.value.get(@selected) is some(chosen) and not is_short(chosen, form)
  }

  selected_block = @opened?.block else @matches.value.get(@selected)?.block
  @form = form
  @position = Position {}
  @matches = Frozen.of(matches_for(@blocks.value, form.order()))
  order = form.order()
  @needs = needs_of(@blocks.value, @matches.value, order)
  @selected = @matches.value.find_where(found => {
    found.block == selected_block
      and (@opened is not none or not (order is some(wanted) and found.falls_short(wanted)))
  }) else 0

  if @opened?.block is some(block) {
    @opened = Frozen.of(open_block(@blocks.value, @matches.value, block, order))
  }
}

// The name of the open block, or else of the selected one.
fn App.current_name(self) -> Text? {
  block = try (@opened?.block else @matches.value.get(@selected)?.block)
  @blocks.value[block].name
}

// Blocks may have moved in the file, so the selected one and the open one are found by name.
pub fn App.restock(edit self, take blocks: List<Block>) {
  claim @blocks.value == old blocks

  // The harm that must never happen: the order has to be typed again.
  claim @form == old @form and @field == old @field

  // An open block stays open just if the stock still has one of its name.
  claim (@opened is not none)
    == (old @opened is not none
      and any block in @blocks.value { block.name == (old self).current_name() })

  claim if @opened is some(open) { @blocks.value[open.block].name == (old self).current_name() }

  name = @current_name()
  current = blocks.find_where(block => block.name == name)
  @blocks = Frozen.of(blocks)
  @position = Position {}
  @matches = Frozen.of(matches_for(@blocks.value, @form.order()))
  @needs = needs_of(@blocks.value, @matches.value, @form.order())
  @selected = @matches.value.find_where(found => found.block == current) else 0
  @opened = if @opened is not none and current is some(block) {
    Frozen.of(open_block(@blocks.value, @matches.value, block, @form.order()))
  } else {
    none
  }
}

pub fn App.open_selected(edit self) {
  claim if (old @matches).value.get(old @selected) is some(found) { @opened?.block == found.block }

  found = @matches.value.get(@selected) else return
  @position = Position {}
  @opened = Frozen.of(open_block(@blocks.value, @matches.value, found.block, @form.order()))
}

pub fn App.close_block(edit self) { @opened = none }

// The harm that must never happen: the salesperson promises a slab or a pair from the list, and the
// open block denies it, or the other way round.
pub proof fn the_open_block_agrees_with_the_list(app: App, first: Int, last: Int) {
  claim if app.opened is some(open) and app.form.order() is some(order) and not order.needs_plan() {
    shows_as_suitable(open.findings, first, last)
      == lists(app.matches.value, open.block, first, last)
  }
}

// The same for several panels: the open block has more or fewer than its row promised.
pub proof fn the_open_plan_has_what_the_list_promised(app: App, found: Match) {
  require app.matches.value.has(found)
  claim if app.opened is some(open)
      and open.block == found.block
      and app.form.order() is some(order)
      and order.needs_plan() {
    panels_shown(open.findings) == promised_by(found)
  }

  open = app.opened else return
  order = app.form.order() else return
  if open.block == found.block and order.needs_plan() and found.answer is :plan(plan) {
    each_panel_is_shown(open.findings, app.blocks.value[open.block], order, plan)
  }
}
