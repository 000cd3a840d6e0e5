// Types into the built program, PROGRAM, on a terminal of its own, and checks what it draws.
//
// Keep this to starting, a key or two and quitting. Test whole screens with a ui.Session.
import exec
import io
import net
import settings
import tasks
import extra/tui

const stock = """
  block,slab,length,height,veins,trim,flaws
  A,1,3000,1800,horizontal,50,0 0 400 1800
  A,2,3000,1800,horizontal,50,0 0 3000 300
  B,1,3000,1800,horizontal,50,
  """

// Plays the program's output on `screen`, which is a terminal emulator, until that shows `text`.
fn wait_for(terminal: net.Conn, edit screen: tui.Pane, text: Str) {
  while not screen.frame(0).text().contains(text) {
    output = tasks.limit_waits(10s, () => terminal.next()) catch _ { none }
    _ = screen.push(output else panic("it didn't show {text}, but {screen.frame(0).text()}"))
  }
}

fn main() {
  program = settings.program("PROGRAM") else panic("PROGRAM isn't set")
  io.save("stock.csv", stock)
  options = exec.Start {
    input: :terminal,
    output: :terminal,
    rows: 24,
    columns: 80,
    input_permit: exec.any_input(),
  }

  :started(child) = exec.start("{program} stock.csv", options) else panic("it didn't start")
  terminal = Exec.stream(child, :input) else panic("it has no terminal")
  var screen = tui.Pane.new(80, 24, 0)
  wait_for(terminal, edit screen, "In stock: 2 blocks")
  terminal.add("2400x900m".bytes)
  wait_for(terminal, edit screen, "Suitable: 1 of 2 blocks")
  terminal.add("\r".bytes)
  wait_for(terminal, edit screen, "400–2800 from right, 300–1200 up")

  // As many editors do, this puts a new file in the old one's place.
  io.save("stock.csv", stock.replace("0 0 400 1800", "0 0 450 1800"))
  terminal.add("r".bytes)
  wait_for(terminal, edit screen, "450–2850 from right, 300–1200 up")
  terminal.add("q".bytes)

  // Read to the end, since it can't end while the terminal's buffer is full.
  while tasks.limit_waits(10s, () => terminal.next()) is not none {}
  if not exec.wait_for_end(child) is :exited(0) { panic("it didn't end cleanly") }
}
