// These tests run several copies of the program on one simulated machine, and cut its power.
import server/scenarios { power_loss, run_command, start_command, wait }
import ./desk { example_stock }
import ./main

fn in_office(scene: fn()) {
  scenarios.run(main.main, autostart: false, files: [("stock.csv", example_stock)], scene)
}

test "a job can't be opened in two windows, but can be printed while it's open" with scenarios {
  in_office(() => {
    first = start_command("job stock.csv", has_terminal: true)
    wait(1s)
    first.type_text("Om")
    second = start_command("job stock.csv", has_terminal: true)
    expect second.wait_for_exit(5s) == 1
    expect run_command("job stock.csv --print").stdout.contains("1 stone,")

    first.type_text("q")
    expect first.wait_for_exit(1s) == 0
  })
}

test "work survives a power cut, and a cut during a save leaves the old design or the new"
    with scenarios {
  milliseconds = each(0, 249, 250, 251, 252, 300)
  in_office(() => {
    editor = start_command("job stock.csv", has_terminal: true)
    wait(1s)
    editor.type_text("Om")
    wait(1s)
    editor.type_text("c")
    wait(1ms * milliseconds)
    power_loss()

    printed = run_command("job stock.csv --print").stdout
    expect printed.contains("14 stones,") or (milliseconds < 300 and printed.contains("1 stone,"))
  })
}
