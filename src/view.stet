// The whole screen: the order's panel, the list or an open block under it, and the keys they share.
import extra/term_ui as ui
import extra/tui { Run, Style }
import ./app { App }
import ./block_view
import ./form { Field, Form, next_direction }
import ./order { usual_quantity, usual_saw }
import ./reread { read_again }
import ./wording

const muted = Style { dim: true }
const warning = Style { color: :red }
const chosen = Style { bold: true, color: :cyan }

// This runs again after every key, so it changes the state only inside a handler.
pub fn show(edit app: App, stock_path: Path) {
  // Only r reads the file again.
  claim never uses files except [read_again]
  claim before read_again(_, _) { ui.is_pressed(:char('r'), _, _) returned true }

  // The list takes some keys for itself, so this looks at each one first. A warning stays, since
  // the stock on the screen is still out of date.
  if app.notice is some(:read_again) {
    ui.intercept_keys(_ => {
      app.notice = none
      false
    })
  }

  order_panel(app.form, app.field)
  if app.opened is some(open) {
    block = app.blocks.value[open.block]
    block_view.show(edit app.position, block, open.value, app.form.order())
    if ui.is_pressed(:escape, help: "back") { app.close_block() }
  } else {
    app.list.value.show(edit app.selected, app.blocks.value, app.form.order())
    if not app.list.matches.is_empty() and ui.is_pressed(:enter, help: "open") {
      app.open_selected()
    }
  }

  shared_keys(edit app, stock_path)
  notice_row(app)
  ui.row(gap: 2, () => {
    ui.label(if app.opened is none { "↑↓ choose" } else { "↑↓←→ move" }, style: muted)
    ui.key_help()
  })
}

fn notice_row(app: App) {
  match (app.notice else return) {
    :read_again => ui.text("Stock read again: {wording.stock_size(app.blocks.value)}")
    // A mistake may quote a cell of any length.
    :not_read(reason) => ui.column(height: :at_most(3), () => {
      ui.text("Couldn't read the file, so this is the old stock: {reason}", warning)
    })
  }
}

fn order_panel(form: Form, current: Field) {
  title = "Order (an empty Quantity is {usual_quantity}, and an empty Saw is {usual_saw} mm)"
  ui.panel(title, padding: (1, 0), () => {
    typed = Field.all.map(field => {
      cursor = if field == current { "_" } else { " " }
      Setting { name: field.title, value: "{form.typed(field)}{cursor}".pad_end(field.columns) }
    })

    cut = if form.is_mirrored { "mirrored pair" } else { "single panel" }
    switched: List<Setting> = [
      Setting { name: "Veins", value: form.direction.name.pad_end(10) },
      Setting { name: "Cut", value: cut },
    ]

    // They take two rows if one would cut them short.
    ui.with_size(height: :fit, (columns, _) => {
      if columns_for(typed + switched) <= columns { return settings_row(typed + switched) }
      settings_row(typed)
      settings_row(switched)
    })

    match form.read() {
      :unfinished => ui.label("Type the panel's length x width in mm, as in 2400x900", style: muted)
      :invalid(field) => ui.label("{field.title}: {field.advice}", style: warning)
      :complete(order) => ui.label(wording.order_summary(order))
    }
  })
}

data Setting { name: Text, value: Text }

const settings_gap = 2

fn columns_for(settings: [Setting]) -> Int {
  settings.sum(setting => setting.name.size + 1 + setting.value.char_count())
    + settings_gap * (settings.size - 1)
}

fn settings_row(settings: [Setting]) {
  ui.row(gap: settings_gap, () => {
    for setting in settings {
      name = Run { text: "{setting.name} ", style: muted }
      ui.styled_text([name, Run { text: setting.value, style: chosen }], false)
    }
  })
}

// The fields aren't text inputs, which would take the letters that are commands here.
fn shared_keys(edit app: App, stock_path: Path) {
  var form = copy app.form
  if ui.is_pressed(:tab, help: "field") { app.field = app.field.next }
  if ui.is_pressed(:char('c'), help: "clear") { form.typed(app.field).clear() }
  if ui.is_pressed(:char('v'), help: "veins") { form.direction = next_direction(form.direction) }
  if ui.is_pressed(:char('m'), help: "mirror") { form.is_mirrored = not form.is_mirrored }
  if ui.is_pressed(:char('r'), help: "reread") { read_again(edit app, stock_path) }
  if ui.is_pressed(:char('q'), help: "quit") { ui.quit() }

  // Any other character is taken, even if the form will refuse it, since dropping one would turn
  // 1.2 into 12, or 96" into 96 mm.
  ui.on_event(event => {
    match event {
      :key(:char(key), :plain) => form.typed(app.field).push_char(key)
      :key(:backspace, _) | :key(:char('h'), :ctrl) => _ = form.typed(app.field).pop()
      :paste(text) => form.typed(app.field).add(text.trim())
      else => return false
    }

    true
  })

  if form != app.form { app.set_form(form) }
}
