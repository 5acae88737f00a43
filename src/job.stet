// A job's folder, which holds its design and the sheets and quote that are printed from it.
import io
import json
import printf
import system
import ./arrange { arrange, is_arranged }
import ./bill { Bill, Pricing }
import ./bill_page
import ./design { Design }
import ./paper
import ./plan { Plan }
import ./rates { Rates }
import ./sheet
import ./spares { SparePercent }
import ./stock { Stock, kind_named }

pub data Failure { message: LogLine }

pub fn read_stock(file: Path) -> Stock {
  Stock.from_csv(io.read_text(file)) catch e {
    fail Failure { message: "can't read the stock: {e}" }
  }
}

pub fn read_rates(file: Path) -> Rates {
  Rates.from_csv(io.read_text(file)) catch e {
    fail Failure { message: "can't read the rates: {e}" }
  }
}

// The folder's own name, even if it was given as "." or with a slash at its end.
pub fn name(folder: Path) -> Text {
  path = io.real_path(folder) catch e { fail Failure { message: "can't find the job's name: {e}" } }
  printf.replace_control_chars(path.cut_last('/').1 else path)
}

// Keeps other windows from opening the job until the result is dropped, since each would save over
// the other's work.
pub fn reserve(folder: Path) -> io.Lock {
  io.make_folders(folder) catch e { fail Failure { message: "can't make the job's folder: {e}" } }
  io.lock("{folder}/", wait: 1s) catch e {
    if e.reason is :busy {
      fail Failure { message: "that job is open in another window" }
    }

    fail Failure { message: "can't open the job's folder: {e}" }
  }
}

// A job that has no design yet starts with an empty one.
pub fn open(folder: Path, stock: Stock) -> (Design, Plan) {
  claim if succeeds {
    is_arranged(result.0, result.1) and result.1.layout.stock == stock
  }

  claim if succeeds { last read_design returned saved and saved == result.0 }

  design = read_design(folder) catch e { fail Failure { message: "can't use design.json: {e}" } }
  plan = arrange(design, stock) catch flaw {
    fail Failure { message: "can't use design.json: {system.unquoted_line(flaw.message)}" }
  }

  (design, plan)
}

// Strict, since a misspelled field would otherwise be dropped at the next save.
fn read_design(folder: Path) -> Design {
  // Only a file that's missing counts as an empty design.
  claim if succeeds {
    json.decode_strict<Design> returned _ or io.read failed io.Error { reason: :missing, .. }
  }

  saved = io.read("{folder}/design.json") catch io.Error { reason: :missing, .. } {
    return Design {}
  }

  var design = json.decode_strict<Design>(saved)
  for edit part in design.parts { part.kind = kind_named(part.kind) }
  design
}

pub fn save(folder: Path, design: Design) {
  claim if succeeds { io.save returned _ }
  claim before io.save(_, contents, _) { contents == json.encode(design) + "\n" }

  io.save("{folder}/design.json", json.encode(design) + "\n")
}

pub fn print_sheets(folder: Path, design: Design, plan: Plan, spares: SparePercent) {
  proved require is_arranged(design, plan)

  io.save("{folder}/sheet.html", paper.page(design, plan, spares).text())
  io.save("{folder}/sheet.txt", sheet.text(design, plan, spares))
}

pub fn print_quote(folder: Path, design: Design, plan: Plan, pricing: Pricing) {
  proved require is_arranged(design, plan)

  io.save("{folder}/quote.html", bill_page.page(design, plan, pricing).text())
  io.save("{folder}/quote.txt", Bill.of(design, plan, pricing).text())
}
