// A job's folder, which holds its design and the sheets that are printed from it.
import io
import json
import system
import ./arrange { arrange }
import ./design { Design }
import ./plan { Plan }
import ./stock { Stock }

pub data CantOpen { message: LogLine }

// A job that has no design yet starts with an empty one.
pub fn open(folder: Path, stock_file: Path) -> (Design, Plan) {
  stock = Stock.from_csv(io.read_text(stock_file)) catch e {
    fail CantOpen { message: "can't read the stock: {e}" }
  }

  design = read_design(folder) catch e { fail CantOpen { message: "can't use design.json: {e}" } }
  plan = arrange(design, stock) catch flaw {
    fail CantOpen { message: "can't use design.json: {system.unquoted_line(flaw.message)}" }
  }

  (design, plan)
}

// Strict, since a misspelled field would otherwise be dropped at the next save.
fn read_design(folder: Path) -> Design {
  saved = io.read("{folder}/design.json") catch io.Error { reason: :missing, .. } {
    return Design {}
  }

  json.decode_strict<Design>(saved)
}
