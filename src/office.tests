// These tests run several copies of the program on one simulated machine, and cut its power.
import io
import json
import extra/tui
import server/scenarios {
  HostProcess, main_host, power_loss, read_file, run_command, start_command, wait, write_file,
}
import ./design { Design }
import ./desk { example_design, example_rates, example_stock }
import ./gold { Alloy, Plate }
import ./main
import ./shapes { Shape }

fn in_office(scene: fn()) {
  files = [("stock.csv", example_stock), ("rates.csv", example_rates)]
  scenarios.run(main.main, autostart: false, files: files.map(x => (x.0, x.1.bytes)), scene)
}

fn open_window() -> HostProcess {
  window = start_command("job stock.csv --rates rates.csv", has_terminal: true)
  wait(1s)
  window
}

// Returns the text on the screen a moment later.
fn press(window: HostProcess, keys: Str) -> Text {
  window.type_text(keys)
  wait(1s)
  var pane = tui.Pane.new(80, 24, 0)
  _ = pane.push(window.terminal_output().bytes)
  pane.frame(0).text()
}

fn quit(window: HostProcess) -> Int? {
  window.type_text("q")
  window.wait_for_exit(1s)
}

fn drop_in_22k() -> Text {
  drop = json.decode<Design>(example_design)
  json.encode(Design { ..drop, plate: Plate { ..drop.plate, alloy: :gold_22k } })
}

test "a job can't be opened in two windows, but can be printed while it's open" with scenarios {
  in_office(() => {
    first = start_command("job stock.csv", has_terminal: true)
    wait(1s)
    first.type_text("Om")
    second = start_command("job stock.csv", has_terminal: true)
    expect second.wait_for_exit(5s) == 1
    expect run_command("job stock.csv --print").stdout.contains("1 stone,")

    first.type_text("q")
    expect first.wait_for_exit(1s) == 0
  })
}

test "work survives a power cut, and a cut during a save leaves the old design or the new"
    with scenarios {
  milliseconds = each(0, 249, 250, 251, 252, 300)
  in_office(() => {
    editor = start_command("job stock.csv", has_terminal: true)
    wait(1s)
    editor.type_text("Om")
    wait(1s)
    editor.type_text("c")
    wait(1ms * milliseconds)
    power_loss()

    printed = run_command("job stock.csv --print").stdout
    expect printed.contains("14 stones,") or (milliseconds < 300 and printed.contains("1 stone,"))
  })
}

test "a window whose folder was renamed leaves the new job of that name alone" with scenarios {
  in_office(() => {
    write_file("job/design.json", example_design)
    first = open_window()
    io.rename("job", "job-old")
    second = open_window()
    _ = press(second, "OOb")
    expect press(first, "ap").contains("Not saved: the job's folder has been replaced")
    expect quit(first) == 1 and first.terminal_output().contains(drop_in_22k())
    expect quit(second) == 0

    saved = json.decode<Design>(io.read("job/design.json"))
    expect saved.outline == Shape.heart.knots() and saved.parts.map(part => part.form) == [:border]
    expect io.list_names("job") == ["design.json"] and io.list_names("job-old") == ["design.json"]
    expect read_file("job-old/design.json") == example_design
  })
}

test "a window whose folder was renamed says so, and saves once it's put back" with scenarios {
  in_office(() => {
    write_file("job/design.json", example_design)
    window = open_window()
    io.rename("job", "moved")
    expect press(window, "a").contains("Not saved: the job's folder has been moved or removed")
    io.rename("moved", "job")
    expect quit(window) == 0 and read_file("job/design.json") == drop_in_22k() + "\n"
  })
}

test "a design that's copied into an open job is left alone" with scenarios {
  is_changed = each(true, false)
  in_office(() => {
    write_file("job/design.json", example_design)
    window = open_window()
    backup = json.encode(Design { outline: Shape.oval.knots() })
    write_file("job/design.json", backup)
    if is_changed { window.type_text("a") }
    expect quit(window) == if is_changed { 1 } else { 0 }
    expect window.terminal_output().contains(drop_in_22k()) == is_changed
    expect window.terminal_output().contains(`"outline"`) == is_changed
    expect read_file("job/design.json") == backup
  })
}

test "a save that fails at any point isn't then taken for someone else's" with scenarios {
  passing = each(0..8)
  in_office(() => {
    write_file("job/design.json", example_design)
    window = open_window()
    main_host().edit_disk(disk => { disk.failing_changes = [passing] })
    expect not press(window, "a").contains("Not saved")
    expect quit(window) == 0 and read_file("job/design.json") == drop_in_22k() + "\n"
  })
}

// What the designer does in her window, and what the office does to the job meanwhile.
type Step =
  | change
  | print
  | overwrite(Contents)  // in place, as cp does
  | swap_in(Contents)    // by a rename, as an editor does
  | remove_design
  | move_folder_away
  | copy_folder_back
  | move_folder_back

type Contents = same | same_size | other | damaged | empty
type Steps = List<Step> where it.size <= 8

fn Contents.text(self, seen: Str) -> Text {
  match self {
    :same => seen
    :same_size => seen.replace("7000", "7100")
    :other => json.encode(Design { outline: Shape.heart.knots() })
    :damaged => "shopping list"
    :empty => ""
  }
}

// Each file of the job, and of the folder that it was moved to.
fn job_files() -> List<(Text, Text?)> {
  var files = List<(Text, Text?)>()
  for folder in ["job", "moved"] {
    if not io.exists("./{folder}") { continue }
    for name in io.list_names("./{folder}") {
      files.push(("{folder}/{name}", read_file("{folder}/{name}")))
    }
  }

  files
}

test "whatever the office does, a window writes just while the job is the one that it last saw" (
  steps: Steps,
) with scenarios {
  set_time_limit(120s)
  in_office(() => {
    var design = Design { outline: Shape.drop.knots() }
    var seen = json.encode(design), saved = copy design, is_moved = false
    write_file("job/design.json", seen)
    window = open_window()
    for step in steps + [Step.change] {
      match step {
        :change | :print => {
          if step == :change {
            design.plate.alloy = Alloy.all[(Int(design.plate.alloy) + 1) % Alloy.all.size]
          }

          (before, found) = (job_files(), read_file("job/design.json"))
          screen = press(window, if step == :change { "a" } else { "p" })
          if is_moved or (found is not none and found != seen) {
            expect job_files() == before
            expect screen.contains("Not saved: the job's") and not screen.contains("Printed")
            continue
          }

          expect not screen.contains("Not saved")
          if step == :print { expect screen.contains("Printed quote.html") }
          if design != saved {
            (seen, saved) = (io.read_text("job/design.json"), copy design)
            expect json.decode<Design>(seen) == design
          }
        }
        :overwrite(contents) => write_file("job/design.json", contents.text(seen))
        :swap_in(contents) => {
          write_file("job/draft", contents.text(seen))
          io.rename("job/draft", "job/design.json")
        }
        :remove_design => io.remove("job/design.json")
        :move_folder_away => if not is_moved {
          io.rename("job", "moved")
          is_moved = true
        }
        :copy_folder_back => if is_moved { write_file("job/design.json", seen) }
        :move_folder_back => if is_moved {
          io.remove_tree("job")
          io.rename("moved", "job")
          is_moved = false
        }
      }
    }

    before = job_files()
    expect quit(window) == if design == saved { 0 } else { 1 }
    expect window.terminal_output().contains(json.encode(design)) == (design != saved)
    expect job_files() == before
  })
}
