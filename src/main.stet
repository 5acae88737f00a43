// pendant JOB STOCK [--rates FILE] [--spares PERCENT]
//
// Lays out the stones of a pendant, and prints its job sheet and its quote.
import cli
import io
import json
import screen_io { ScreenIo }
import terminal
import extra/term_ui as ui
import ./app { App, needs_outline }
import ./design { Design }
import ./job { Failure, Job }
import ./quote { Quote }
import ./quote_text { Pricing, QuoteText }
import ./rates { Rates }
import ./sheet_text
import ./spares { SparePercent }
import ./stock { Stock }
import ./view

// Lays out the stones of a pendant. JOB is the folder that holds its design, and STOCK is a CSV
// file with the columns packet, kind, size_mm, count and, if they're known, carats_each and
// rate_per_carat.
data Options {
  job: cli.File,
  stock: cli.File,
  rates: cli.File?,          // price the design, from a CSV file with the columns item and value
  spares: SparePercent = 0,  // issue spares of the small stones, from 0 to 25%
  print: Bool,               // print the job sheet instead of opening the design
  quote: Bool,               // print the quote instead of opening the design
}

Options is cli.Cli {
  job as "JOB", stock as "STOCK", rates as "--rates FILE", spares as "--spares PERCENT"
}

// The design is only saved by the one window that holds the job, and only if what was there could
// be read. Every write goes through a Job, which first checks that the job is still this window's.
claim before Job.save(_, _) { job.reserve returned _ and job.open returned _ }
claim never uses files except [files.read, job.reserve, Job.save, Job.print]

// How long the program has to finish after a signal such as SIGTERM.
const time_to_stop = 5s

const save_interval = 250ms

// `saved` is the design that this window last read or saved.
data State { app: App, job: Job, saved: Design }

fn save_changes(edit state: State) {
  // A design only counts as saved once it has been.
  claim if succeeds { state.saved == state.app.design } else { state.saved == old state.saved }
  claim state.saved == old state.saved or Job.save(design: state.saved) returned _

  if state.app.design == state.saved { return }
  state.job.save(state.app.design)
  state.saved = state.app.design
}

// After a failure the designer can go on working, and the save is tried again. She's told of a job
// that has been replaced even if she hasn't changed anything.
fn autosave(edit state: State) {
  is_behind = state.app.design != state.saved or not state.app.save_problem.is_empty()
  if is_behind and not ui.every("save", save_interval) { return }

  state.app.save_problem.clear()
  {
    _ = state.job.check()
    save_changes(edit state)
  } catch e {
    state.app.save_problem = "Not saved: {e}"
  }
}

fn print_to_files(open_job: Job, edit app: App) {
  claim before Job.print_sheets(_, design, _, spares) {
    design == old app.design and spares == old app.spares
  }

  claim before Job.print_quote(_, design, _, pricing) {
    design == old app.design and old app.pricing == pricing
  }

  if app.design.outline.is_empty() { return app.notice.add(needs_outline) }
  open_job.print_sheets(app.design, app.plan.value, app.spares) catch e {
    return app.notice.add("Not printed: {e}")
  }

  app.notice.add("Printed sheet.html and sheet.txt in the job's folder.")
  if not sheet_text.warnings(app.design, app.plan.value).is_empty() {
    app.notice.add(" Some stones are left out.")
  }

  pricing =
    app.pricing else return app.notice.add("\nThe quote wasn't reprinted, since it needs --rates.")
  open_job.print_quote(app.design, app.plan.value, pricing) catch e {
    return app.notice.add("\nThe quote wasn't printed: {e}")
  }

  app.notice.add("\nPrinted quote.html and quote.txt too.")
  if Quote.of(app.design, app.plan, pricing.rates).totals is none {
    app.notice.add(" The total is unknown: $ says why.")
  }
}

fn run_editor(folder: Path, stock: Stock, rates: Rates?, spares: SparePercent) -> ui.Ending {
  (_lock, reserved) = job.reserve(folder)
  (design, plan, file) = job.open(folder, stock)
  pricing = if rates is some(given) {
    Pricing { job_name: job.name(folder), rates: given }
  } else {
    none
  }

  var state = State {
    app: App.new(design, plan, pricing, spares),
    job: Job.new(folder, reserved, file),
    saved: design,
  }

  options = ui.Options { uses_mouse: false, uses_alt: false }
  (ending, received) = terminal.full_screen(time_to_stop, screen => with ScreenIo = screen.io() {
    ui.run(edit state, options, (edit draft, edit provider) => with ui.View = edit provider {
      view.show(edit draft.app)
      if ui.is_pressed(:char('p')) { print_to_files(draft.job, edit draft.app) }
      autosave(edit draft)
    })
  }) catch e {
    fail Failure { message: "can't use the terminal: {e}" }
  }

  // If a signal stopped the program, it exits by that signal once main has returned.
  if received is some(signal) { Signals.exit_with_signal(signal) }

  save_changes(edit state) catch e {
    Console.print(json.encode(state.app.design))
    fail Failure { message: "can't save the design, so it's printed above: {e}" }
  }

  ending
}

// Prints the quote if there are `quoted` rates, and otherwise the job sheet.
fn print_to_output(folder: Path, stock: Stock, quoted: Rates?, spares: SparePercent) {
  (design, plan, _) = job.open(folder, stock)
  if design.outline.is_empty() { fail Failure { message: "that job has no outline yet" } }
  text = if quoted is some(rates) {
    QuoteText.of(design, plan, Pricing { job_name: job.name(folder), rates }).text()
  } else {
    sheet_text.text(design, plan, spares)
  }

  io.write_stdout(text) catch e { fail Failure { message: "can't print: {e}" } }
}

fn run(options: Options) -> u8 {
  if options.quote and options.print {
    fail Failure { message: "--quote can't be combined with --print" }
  }

  if options.quote and options.rates is none { fail Failure { message: "--quote needs --rates" } }

  stock = job.read_stock(options.stock.path())
  rates = if options.rates is some(file) { job.read_rates(file.path()) } else { none }
  if options.print or options.quote {
    quoted = if options.quote { rates } else { none }
    print_to_output(options.job.path(), stock, quoted, options.spares)
    return 0
  }

  match run_editor(options.job.path(), stock, rates, options.spares) {
    :quit => 0
    :interrupted => 130  // as a shell reports Ctrl-C
  }
}

pub fn main() -> u8 {
  options = cli.read<Options>("pendant") catch e { return cli.report(e) }
  run(options) catch failure { io.report(1, "pendant: {failure.message}") }
}
