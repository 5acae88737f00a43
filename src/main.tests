// These tests run the real main on a fake terminal. Time is simulated, so waiting takes no time.
import sockets { FakeSignals }
import system { FakeDisk, FakeEnv, FakeLog, FakeStdin, FakeStdout }
import unix { FakeTerminal }
import extra/tui
import ./desk { back_tab, example_design, example_rates, example_stock }

fn office_disk() -> FakeDisk {
  var disk = FakeDisk.new()
  disk.files["stock.csv"] = copy example_stock.bytes
  disk.files["rates.csv"] = copy example_rates.bytes
  disk
}

with Env = FakeEnv { vars: Map(), arguments: ["job", "stock.csv"] },
  Fs, Disk, FileInfo, FileControl = office_disk(),
  Log = FakeLog.new(),
  Signals = FakeSignals.new(),
  Stdin = FakeStdin { input: [], stays_open: true },
  Stdout, Console = FakeStdout.new(),
  Terminal = FakeTerminal.new()

test "q quits, and the terminal is put back" {
  // If the q were lost, the program would rightly keep running.
  run_as_written()
  Stdin.after(2s, "q")
  expect main() == 0 and Terminal.mode is :normal
  expect Stdout.out.contains("outline")
}

test "Ctrl-C isn't a success" {
  run_as_written()
  Stdin.after(1s, "\x03")
  expect main() == 130
}

test "the terminal is put back after SIGTERM" {
  run_as_written()  // If the signal were lost, the program would rightly keep running.
  Signals.after(1s, :term)
  _ = main()
  expect Terminal.mode is :normal and Signals.exit_signal == :term
}

test "it says so if there's no terminal" {
  Terminal.attached = false
  expect main() == 1 and Log.lines.any(line => line.contains("can't use the terminal"))
}

test "--print prints the sheet without a terminal" {
  Terminal.attached = false
  Env.arguments.push("--print")
  Fs.files["job/design.json"] = copy example_design.bytes
  expect main() == 0
    and Stdout.out.contains("STONES TO ISSUE")
    and not Stdout.out.contains("NOT SET")
}

test "a kind in the design matches the stock's, whatever its case" {
  Env.arguments.push("--print")
  Fs.files["job/design.json"] = copy example_design.replace("emerald", "Emerald").bytes
  expect main() == 0 and Stdout.out.contains("E-700") and not Stdout.out.contains("NOT SET")
}

test "there's nothing to print for a job that hasn't been drawn" {
  Env.arguments.push("--print")
  expect main() == 1 and Log.lines.any(line => line.contains("no outline"))
}

test "a design that can't be used is reported, and left alone" {
  damaged =
    each("shopping list", `{"margin":0}`, `{"margn":0.5}`, `{"outline":[{"at":{"x":5,"y":0}}]}`)
  Fs.files["job/design.json"] = copy damaged.bytes
  Stdin.after(1s, "q")
  expect main() == 1 and Fs.files["job/design.json"] == damaged
  expect Log.lines.any(line => line.contains("can't use design.json"))
}

test "a mistake in the stock is reported with its line" {
  Fs.files["stock.csv"] = copy "packet,kind,size_mm,count\nA,ruby,2,many".bytes
  Stdin.after(1s, "q")
  expect main() == 1 and Log.lines.any(line => line.contains("stock") and line.contains("line 2"))
}

test "a stock or rates file that doesn't exist is refused by name, before the job is made" {
  (file, reason) =
    each(("stock.csv", "can't read the stock"), ("rates.csv", "can't read the rates"))
  io.remove("./{file}")
  Env.arguments.append(["--rates", "rates.csv"])
  Stdin.after(1s, "q")
  expect main() == 1 and not io.exists("job")
  expect Log.lines.any(line => line.contains(reason) and line.contains(file))
}

test "--quote prints the quote under the name of the job's folder, and writes nothing" {
  Terminal.attached = false
  Env.arguments = [
    each("shah/drop", "shah/drop/", "shah/drop/."),
    "stock.csv",
    "--rates",
    "rates.csv",
    "--quote",
  ]
  Fs.files["shah/drop/design.json"] = copy example_design.bytes
  before = copy Fs.files
  expect main() == 0 and Fs.files == before
  expect Stdout.out.starts_with("Quote for drop\n") and Stdout.out.contains("₹2,14,802")
}

test "--print gives the same sheet with rates as without" {
  Fs.files["job/design.json"] = copy example_design.bytes
  Env.arguments.push("--print")
  expect main() == 0
  without = copy Stdout.out
  Env.arguments.append(["--rates", "rates.csv"])
  expect main() == 0 and Stdout.out == without + without and not without.contains("₹")
}

test "--quote is refused without rates, with --print, or with no outline" {
  (more, reason) = each(
    ("job stock.csv --quote", "needs --rates"),
    ("job stock.csv --rates rates.csv --quote --print", "can't be combined"),
    ("new stock.csv --rates rates.csv --quote", "no outline"),
  )
  Fs.files["job/design.json"] = copy example_design.bytes
  Env.arguments = more.words().map(word => "{word}")
  expect main() == 1 and Stdout.out.is_empty() and Log.lines.any(line => line.contains(reason))
}

test "a bad rate is refused by name, before the job is made" {
  (file, listed, changed, name) = each(
    ("rates.csv", "fine_gold_per_gram,12000\n", "", "fine_gold_per_gram"),
    ("rates.csv", "gst_percent,3", "gst_percent,3\ngst_percent,3", "gst_percent"),
    ("rates.csv", "wastage_percent,8", "wastage_percent,101", "wastage_percent"),
    ("rates.csv", "making_per_gram,900", "making_per_gram,-5", "making_per_gram"),
    ("rates.csv", "gst_percent,3", "gst_percent,3\npolish,5", "polish"),
    ("stock.csv", "0.029,8000", "0.029,abc", "R-175"),
  )
  Fs.files[file] = Fs.files[file].replace(listed, changed)
  Env.arguments.append(["--rates", "rates.csv"])
  Stdin.after(1s, "q")
  expect main() == 1 and Log.lines.any(line => line.contains(name)) and not io.exists("job")
}

test "--print has spares only when they're asked for, and at 0 is the same as without" {
  Fs.files["job/design.json"] = copy example_design.bytes
  Env.arguments.push("--print")
  expect main() == 0
  without = copy Stdout.out
  Env.arguments.append(["--spares", "0"])
  expect main() == 0 and Stdout.out == without + without
  expect not without.lower_ascii().contains("spare")

  Env.arguments[4] = "5"
  expect main() == 0 and Stdout.out.contains("D-135   diamond     1.35    120      6   114  1.2000")
}

test "a bad --spares is refused by name, before the job is made" {
  value = each("26", "-1", "2.5", "abc", "", "5%", "99999999999999999999")
  more = each("", "--print", "--rates rates.csv --quote")
  Env.arguments.append(["--spares", value])
  Env.arguments.append(more.words().map(word => "{word}"))
  Stdin.after(1s, "q")
  expect main() == 2 and Log.lines.any(line => line.contains("--spares")) and not io.exists("job")
}

fn saved_parts() -> Size { job.open("job", job.read_stock("stock.csv")).0.parts.size }

test "the design is saved however the program ends, even just after a key" {
  run_as_written()
  Stdin.after(1s, "Om{each("q", "\x03", "")}")
  Signals.after(1050ms, :term)
  _ = main()
  expect saved_parts() == 1
}

test "p prints both sheets, and says if stones are left out" {
  run_as_written()
  Stdin.after(1s, "Ommp")
  Stdin.after(2s, "q")
  expect main() == 0 and Stdout.out.contains("Some stones are left out")
  expect io.read_text("job/sheet.txt").contains("E-700")
    and io.read_text("job/sheet.html").count("<circle") == 1
}

test "p needs an outline, and a new job that has none leaves its folder empty" {
  run_as_written()
  Stdin.after(1s, "p")
  Stdin.after(2s, "q")
  expect main() == 0 and io.list_names("job").is_empty()
  var pane = tui.Pane.new(80, 24, 0)
  _ = pane.push(Stdout.out.cut_bytes("\x1b[?1049l").0)  // up to where it leaves the screen
  expect pane.frame(0)
    .text()
    .contains("Draw the outline first: press o, or O for a ready-made one.")
}

test "p prints the design as it is just then, even in a burst of keys" {
  run_as_written()
  (keys, stones) = each(("Ompcp", 14), ("Ompc", 1), ("Omcpup", 1), ("OmcuUp", 14))
  Stdin.after(1s, keys)
  Stdin.after(2s, "q")
  expect main() == 0 and io.read_text("job/sheet.txt").contains(" mm, {stones} stone")
  expect io.read_text("job/sheet.html").count("<circle") == stones
}

test "p prints the quote with rates, and without them leaves it alone and says so" {
  run_as_written()
  Fs.files["job/design.json"] = copy example_design.bytes
  Env.arguments.append(["--rates", "rates.csv"])
  Stdin.after(1s, "apupq")
  expect main() == 0
  (page, text) = (io.read_text("job/quote.html"), io.read_text("job/quote.txt"))
  expect page.contains("₹2,14,802") and text.starts_with("Quote for job\n")
  expect ["job/sheet.html", "job/sheet.txt"].all(name => not Fs.files[name].contains("₹"))

  Stdout.out.clear()
  Env.arguments.push("--quote")
  expect main() == 0 and Stdout.out == text

  Stdout.out.clear()
  Env.arguments.truncate(2)
  Stdin.after(1s, "{back_tab}xp")
  Stdin.after(2s, "q")
  expect main() == 0 and Stdout.out.contains("reprinted") and not Stdout.out.contains("₹")
  expect io.read_text("job/sheet.txt").contains(" mm, 91 stones")
  expect io.read_text("job/quote.html") == page and io.read_text("job/quote.txt") == text
}

test "p prints the spares of the design as it is, and they aren't saved with the job" {
  run_as_written()
  Fs.files["job/design.json"] = copy example_design.bytes
  Env.arguments.append(["--spares", "5"])
  Stdin.after(1s, "{back_tab}xpuq")
  expect main() == 0
  expect io.read_text("job/sheet.txt").contains("Total                        91      8  ")
  expect io.read_text("job/sheet.html").contains(`>91</td><td class="number">8</td>`)

  Env.arguments.truncate(2)
  Stdin.after(1s, "ps")
  Stdin.after(2s, "qq")
  expect main() == 0 and Stdout.out.contains("Held") and not Stdout.out.contains("Spare")
  expect Fs.files.all((_, contents) => not contents.lower_ascii().contains("spare"))
}

test "spares change neither the total on the screen nor the quote" {
  run_as_written()
  Fs.files["job/design.json"] = copy example_design.bytes
  Env.arguments.append(["--rates", "rates.csv"])
  Stdin.after(1s, "pq")
  expect main() == 0
  (page, text) = (io.read_text("job/quote.html"), io.read_text("job/quote.txt"))
  for name in ["quote.html", "quote.txt"] { io.remove("job/{name}") }

  Stdout.out.clear()
  Env.arguments.append(["--spares", "25"])
  Stdin.after(1s, "p")
  Stdin.after(2s, "q")
  expect main() == 0 and Stdout.out.contains("₹2,14,802")
  expect io.read_text("job/quote.html") == page and io.read_text("job/quote.txt") == text
  expect io.read_text("job/sheet.txt").contains("Spares are 25%")

  Stdout.out.clear()
  Env.arguments.push("--quote")
  expect main() == 0 and Stdout.out == text
}

test "p says if the quote that it printed has no total" {
  run_as_written()
  Fs.files["stock.csv"] = copy example_stock.replace("1.280,25000", "1.280,").bytes
  Env.arguments.append(["--rates", "rates.csv"])
  Stdin.after(1s, "Omp")
  Stdin.after(2s, "q")
  expect main() == 0 and Stdout.out.contains("says why")
  expect io.read_text("job/quote.txt").contains("no rate is listed for the 7.00 mm emerald")
}

test "p says if only the quote couldn't be written" {
  run_as_written()
  io.make_folders("job/quote.txt")
  Env.arguments.append(["--rates", "rates.csv"])
  Stdin.after(1s, "Omp")
  Stdin.after(2s, "q")
  expect main() == 0 and Stdout.out.contains("wasn't printed") and io.exists("job/sheet.txt")
}

test "with a full disk nothing claims to have worked, and the design is printed at the end" {
  run_as_written()
  Fs.free_bytes = 0
  Stdin.after(1s, "Omp")
  Stdin.after(2s, "q")
  expect main() == 1 and Stdout.out.contains("Not saved") and Stdout.out.contains("Not printed")
  expect Stdout.out.contains(`"kind":"emerald"`)
}

test "any design reads back as it was saved" (design: Design) {
  expect json.decode_strict<Design>(json.encode(design)) == design
}
