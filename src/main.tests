// These tests run the real main on a fake terminal. Time is simulated, so waiting takes no time.
import sockets { FakeSignals }
import system { FakeDisk, FakeEnv, FakeLog, FakeStdin, FakeStdout }
import tasks
import unix { FakeTerminal }

const stock_text = "block,slab,length,height,veins,trim,flaws\nA,1,3000,1800,horizontal,50,\n"

fn disk_with_stock() -> FakeDisk {
  var disk = FakeDisk.new()
  disk.files["stock.csv"] = copy stock_text.bytes
  disk
}

with Env = FakeEnv { arguments: ["stock.csv"] },
  Fs, Disk, FileInfo, FileControl = disk_with_stock(),
  Log = FakeLog.new(),
  Signals = FakeSignals.new(),
  Stdin = FakeStdin { input: [], stays_open: true },
  Stdout, Console = FakeStdout.new(),
  Terminal = FakeTerminal.new()

test "q quits, and the terminal is put back" {
  // If the q were lost, the program would rightly keep running.
  run_as_written()
  Stdin.after(1s, "20x10")
  Stdin.after(2s, "q")
  expect main() == 0 and Terminal.mode is :normal
  expect Stdout.out.contains("Suitable")
}

test "a key that arrives together with Escape isn't lost" {
  run_as_written()
  Stdin.after(1s, "\r")
  Stdin.after(2s, "\x1b2400x900")
  Stdin.after(3s, "q")
  expect main() == 0
  expect Stdout.out.contains("One panel of 2400 × 900 mm") and Stdout.out.contains("Suitable: 1 of")
}

test "Ctrl-C isn't a success" {
  run_as_written()
  Stdin.after(1s, "\x03")
  expect main() == 130
}

test "the terminal is put back after SIGTERM" {
  run_as_written()  // If the signal were lost, the program would rightly keep running.
  Signals.after(1s, :term)
  _ = main()
  expect Terminal.mode is :normal and Signals.exit_signal == :term
}

test "it says so if there's no terminal" {
  Terminal.attached = false
  expect main() == 1 and Log.lines.any(line => line.contains("can't use the terminal"))
}

test "a mistake in the stock is reported before the screen is taken over" {
  run_as_written()
  Fs.files["stock.csv"].extend("A,2,3000,1800,horizontal,50,crack\n")
  expect main() == 1 and Stdout.out.is_empty()
  expect Log.lines
    == [`slabs: line 3: the flaw "crack" isn't four whole numbers: left bottom length height`]
}

test "a stock file that's missing is reported" {
  run_as_written()
  Fs.files.clear()
  expect main() == 1 and Log.lines.any(line => line.contains("no such file"))
}

test "r shows the file as it is now, and nothing that's wrong with it ends the program" {
  run_as_written()
  Stdin.after(1s, "20x10")
  Stdin.after(3s, "r0")
  Stdin.after(4s, "\x0c")  // Ctrl-L sends the whole screen again.
  Stdin.after(5s, "q")
  (edited, shown) = each(
    (concat([stock_text, "B,1,30,200,horizontal,0,"]), "Suitable: 2 of 2 blocks"),
    (concat([stock_text, "B,1,30"]), "old stock: line 3: "),
    (concat([stock_text, [0xff]]), "old stock: stock.csv: "),
  )
  (code, _) = tasks.all(() => main(), () => edit_later(edited))
  expect code == 0 and Fs.files["stock.csv"] == edited
  expect Stdout.out.contains(shown) and Stdout.out.contains("One panel of 20 × 100 mm")
}

fn edit_later(contents: [u8]) {
  _ = tasks.sleep(2s)
  Fs.files["stock.csv"] = copy contents
}
