// pendant JOB STOCK
//
// Lays out the stones of a pendant, and prints its job sheet.
import cli
import io
import screen_io { ScreenIo }
import terminal
import extra/term_ui as ui
import ./app { App }
import ./job
import ./sheet
import ./view

// Lays out the stones of a pendant. JOB is the folder that holds its design, and STOCK is a CSV
// file with the columns packet, kind, size_mm, count and, if it's known, carats_each.
data Options {
  job: cli.File,
  stock: cli.File,
  print: Bool,  // print the job sheet instead of opening the design
}

Options is cli.Cli { job as "JOB", stock as "STOCK" }

// How long the program has to finish after a signal such as SIGTERM.
const time_to_stop = 5s

// Takes over the terminal, runs the view until it ends, and then puts the terminal back.
fn run_on_screen(edit app: App) -> ui.Ending {
  (ending, received) = terminal.full_screen(time_to_stop, screen => with ScreenIo = screen.io() {
    ui.run(
      edit app,
      ui.Options { uses_mouse: false, uses_alt: false },
      (edit draft, edit provider) => with ui.View = edit provider { view.show(edit draft) },
    )
  })

  // If a signal stopped the program, it exits by that signal once main has returned.
  if received is some(signal) { Signals.exit_with_signal(signal) }
  ending
}

fn main() -> u8 {
  options = cli.read<Options>("pendant") catch e { return cli.report(e) }
  (design, plan) = job.open(options.job.path(), options.stock.path()) catch e {
    return io.report(1, "pendant: {e.message}")
  }

  if options.print {
    if not plan.layout.outline.is_drawn() {
      return io.report(1, "pendant: that job has no outline yet")
    }

    io.write_stdout(sheet.text(design, plan)) catch e {
      return io.report(1, "pendant: can't print: {e}")
    }

    return 0
  }

  var app = App.new(design, plan)
  ending = run_on_screen(edit app) catch e {
    return io.report(1, "pendant: can't use the terminal: {e}")
  }

  // Save the user's work however it ended, but act on what they chose only after a quit.
  match ending {
    :quit => 0
    :interrupted => 130  // as a shell reports Ctrl-C
  }
}
