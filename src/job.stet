// A job's folder, which holds its design and the sheets and quote that are printed from it.
import file_changes { Snapshot }
import io
import json
import printf
import system
import ./arrange { arrange, is_arranged }
import ./design { Design }
import ./plan { Plan }
import ./quote_page
import ./quote_text { Pricing, QuoteText }
import ./rates { Rates }
import ./sheet_page
import ./sheet_text
import ./spares { SparePercent }
import ./stock { Stock, kind_named }

pub data Failure { message: LogLine }

pub fn read_stock(file: Path) -> Stock {
  Stock.from_csv(io.read_text(file)) catch e {
    fail Failure { message: "can't read the stock: {e}" }
  }
}

pub fn read_rates(file: Path) -> Rates {
  Rates.from_csv(io.read_text(file)) catch e {
    fail Failure { message: "can't read the rates: {e}" }
  }
}

// The folder's own name, even if it was given as "." or with a slash at its end.
pub fn name(folder: Path) -> Text {
  path = io.real_path(folder) catch e { fail Failure { message: "can't find the job's name: {e}" } }
  printf.replace_control_chars(path.cut_last('/').1 else path)
}

// Keeps other windows from opening the job until the lock is dropped, since each would save over
// the other's work. The Stat tells that folder from any that takes its name.
pub fn reserve(folder: Path) -> (io.Lock, io.Stat) {
  io.make_folders(folder) catch e { fail Failure { message: "can't make the job's folder: {e}" } }
  lock_folder(folder) catch e {
    if e.reason is :busy {
      fail Failure { message: "that job is open in another window" }
    }

    fail Failure { message: "can't open the job's folder: {e}" }
  }
}

fn lock_folder(folder: Path) -> (io.Lock, io.Stat) {
  opened = io.Folder.open_to_edit(folder)
  (opened.lock(wait: 1s), opened.stat() else fail io.error(folder, :missing))
}

// Also returns the file that the design was read from. A job that has none starts with an empty
// design.
pub fn open(folder: Path, stock: Stock) -> (Design, Plan, Snapshot) {
  claim if succeeds {
    is_arranged(result.0, result.1) and result.1.layout.stock == stock
  }

  claim if succeeds {
    last read_design returned saved and saved.0 == result.0 and saved.1.bytes == result.2.bytes
  }

  (design, file) = read_design(folder) catch e {
    fail Failure { message: "can't use design.json: {e}" }
  }

  plan = arrange(design, stock) catch flaw {
    fail Failure { message: "can't use design.json: {system.unquoted_line(flaw.message)}" }
  }

  (design, plan, file)
}

// Strict, since a misspelled field would otherwise be dropped at the next save.
fn read_design(folder: Path) -> (Design, Snapshot) {
  // Only a file that's missing counts as an empty design.
  claim if succeeds {
    last file_changes.snapshot returned found
      and found.bytes == result.1.bytes
      and (json.decode_strict<Design> returned _ or found.bytes is none)
  }

  file = file_changes.snapshot("{folder}/design.json")
  saved = file.bytes else return (Design {}, file)
  var design = json.decode_strict<Design>(saved)
  for edit part in design.parts { part.kind = kind_named(part.kind) }
  (design, file)
}

// Why a window may no longer write to its job.
pub table Lost    | message: LogLine {
  folder_gone     | "the job's folder has been moved or removed"
  folder_replaced | "the job's folder has been replaced since this window opened it"
  design_replaced | "the job's design has been replaced since this window last saw it"
}

pub Lost is Shown {
  fn text(self) -> LogLine { @message }
}

// A job that's open in this window.
pub type Job {
  folder: Path,
  reserved: io.Stat,
  // The design's file as this window last read or saved it, and as it has tried to since. A save
  // that fails may still have replaced the file.
  pub readonly known: List<List<u8>>,
}

pub fn Job.new(take folder: Path, reserved: io.Stat, file: Snapshot) -> Job {
  claim every contents in result.known { file.bytes == contents }

  Job { folder, reserved, known: if file.bytes is some(contents) { [contents] } else { [] } }
}

// Returns the design's file, unless the folder or the design is no longer this window's. A design
// that has only been removed may be saved again.
pub fn Job.check(self) -> Snapshot {
  claim if succeeds {
    last io.stat returned some(found) and found.is_same_file(@reserved)
  }

  claim if succeeds and result.bytes is some(contents) { @known.has(contents) }

  found = io.stat(@folder) else fail Lost.folder_gone
  if not found.is_same_file(@reserved) { fail Lost.folder_replaced }
  file = file_changes.snapshot("{@folder}/design.json")
  if file.bytes is some(contents) and not @known.has(contents) { fail Lost.design_replaced }
  file
}

pub fn Job.save(edit self, design: Design) {
  spec encoded = (json.encode(design) + "\n").bytes
  claim if succeeds { Snapshot.replace_if_unchanged returned _ }
  claim before Snapshot.replace_if_unchanged(_, _, contents, _) { contents == encoded }

  // It only writes over a design that this window has read or written itself.
  claim before Snapshot.replace_if_unchanged(file, _, _, _) {
    last Job.check returned _ and if file.bytes is some(contents) { (old @known).has(contents) }
  }

  claim every contents in @known { (old @known).has(contents) or contents == encoded }
  claim never uses files except [files.read, Snapshot.replace_if_unchanged]

  contents = (json.encode(design) + "\n").into_bytes()
  file = @check()
  @known.push_unique(contents)
  file.replace_if_unchanged("{@folder}/design.json", contents)
  @known = [contents]
}

pub fn Job.print_sheets(self, design: Design, plan: Plan, spares: SparePercent) {
  proved require is_arranged(design, plan)

  @print("{@folder}/sheet.html", sheet_page.page(design, plan, spares).text())
  @print("{@folder}/sheet.txt", sheet_text.text(design, plan, spares))
}

pub fn Job.print_quote(self, design: Design, plan: Plan, pricing: Pricing) {
  proved require is_arranged(design, plan)

  @print("{@folder}/quote.html", quote_page.page(design, plan, pricing).text())
  @print("{@folder}/quote.txt", QuoteText.of(design, plan, pricing).text())
}

fn Job.print(self, file: Path, text: Str) {
  claim before io.save(_, _, _) { last Job.check returned _ }
  claim never uses files except [files.read, io.save]

  _ = @check()
  io.save(file, text)
}
