// The job sheet: the setting map, the stones to issue and the metal estimate.
import vectors { vec2 }
import extra/tui { Frame, Style }
import ./arrange { is_arranged }
import ./design { Design, Part }
import ./gold
import ./layout { Layout, Refusal }
import ./outline { Bounds }
import ./picture { Picture, dots_for_number }
import ./plan { Bareness, Plan, Shortage }
import ./requisition
import ./spares { SparePercent, Spares, largest_with_spares }
import ./stock { Carats }
import ./tables { Table }

pub const metal_note = "The bail, collets and wastage are not included."

// The map in text is at least this wide, and wider if its numbers need the room.
const map_columns = 76

pub fn mm_text(microns: Int) -> Text { (F64(microns) / 1000.0).to_fixed(2) }

pub fn size_text(bounds: Bounds) -> Text {
  "{mm_text(2 * bounds.half_width)} by {mm_text(bounds.bottom - bounds.top)} mm"
}

pub fn summary(layout: Layout) -> Text {
  bounds = layout.outline.bounds() else return "No outline has been drawn."
  "{size_text(bounds)}, {layout.stones.size.with_noun("stone", "stones")}, margin {layout.margin} mm"
}

fn left_out_text(count: Int, refusal: Refusal, shortages: [Shortage]) -> Text {
  text = "{count} left out, {refusal.reason}"
  if refusal != :out_of_stock { return text }

  sizes = shortages.map(shortage => "{shortage.count} of {shortage.size} mm")
  "{text} ({sizes.join(", ")})"
}

// What a part had to leave out, and why.
pub fn problems(plan: Plan, part: Size) -> List<Text> {
  claim every gap in plan.gaps {
    gap.part != part
      or result.has(left_out_text(plan.missing(part, gap.reason), gap.reason, plan.shortages(part)))
  }

  claim every bare in plan.bare_rows { bare.part != part or result.has(bare.bareness.warning) }

  // There's nothing to say of just those parts that have stones, and all that they wanted.
  claim result.is_empty()
    == (plan.layout.stones.any(stone => stone.part == part)
      and not plan.gaps.any(gap => gap.part == part)
      and not plan.bare_rows.any(bare => bare.part == part))

  shortages = plan.shortages(part)
  var found = Refusal.all
    .filter(refusal => plan.missing(part, refusal) > 0)
    .map(refusal => left_out_text(plan.missing(part, refusal), refusal, shortages))
  for bareness in Bareness.all {
    if plan.is_bare(part, bareness) { found.push(bareness.warning) }
  }

  has_nothing = found.is_empty() and not plan.layout.stones.any(stone => stone.part == part)
  if has_nothing { ["no room for any stones"] } else { found }
}

pub fn warnings(design: Design, plan: Plan) -> List<Text> {
  claim every index, part in design.parts {
    every problem in problems(plan, index) { result.has(warning(index, part, problem)) }
  }

  var lines = List<Text>()
  for index, part in design.parts {
    for problem in problems(plan, index) { lines.push(warning(index, part, problem)) }
  }

  lines
}

fn warning(index: Size, part: Part, problem: Str) -> Text {
  "Part {index + 1}, {part.kind} {part.form.title()}: {problem}"
}

pub fn requisition_table(layout: Layout, percent: SparePercent) -> Table {
  // Between the headings and the total, there's just a row for each line of the requisition.
  spec issues = requisition.issues(layout)
  claim result.rows.size == issues.size + 2
  claim every index, issue in issues {
    result.cell(index + 1, "Packet") == layout.stock.packets[issue.packet].label
      and result.cell(index + 1, "Issue") == "{issue.count}"
      and result.cell(index + 1, "Settings") == issue.settings(layout)
  }

  // Each row has its packet's spares and what's left after them, as the stock page does.
  claim every index, issue in issues {
    spares = Spares.of(layout, issue.packet, percent)
    result.cell(index + 1, "Left") == "{spares.left}"
      and (percent == 0 or result.cell(index + 1, "Spare") == "{spares.count}")
  }

  claim percent > 0 or result.columns_called("Spare") == 0
  claim result.cell(issues.size + 1, "Issue") == "{layout.stones.size}"

  var rows = List<List<Text>>(), total_spares = 0
  rows.push(["Packet", "Kind", "Size mm", "Issue", "Spare", "Left", "Carats", "Settings"])
  for at, issue in requisition.issues(layout) {
    invariant rows.size == at + 1
    invariant every index, done in issues[..at] {
      rows[index + 1].size == 8
        and rows[index + 1][0] == layout.stock.packets[done.packet].label
        and rows[index + 1][3] == "{done.count}"
        and rows[index + 1][4] == "{Spares.of(layout, done.packet, percent).count}"
        and rows[index + 1][5] == "{Spares.of(layout, done.packet, percent).left}"
        and rows[index + 1][7] == done.settings(layout)
    }

    packet = layout.stock.packets[issue.packet]
    spares = Spares.of(layout, issue.packet, percent)
    total_spares += spares.count
    rows.push([
      packet.label,
      packet.kind,
      "{packet.diameter}",
      "{issue.count}",
      "{spares.count}",
      "{spares.left}",
      carats_text(issue.carats(layout)),
      issue.settings(layout),
    ])
  }

  total_carats = carats_text(requisition.total_carats(layout))
  rows.push(["Total", "", "", "{layout.stones.size}", "{total_spares}", "", total_carats, ""])
  spares.as_shown(Table { rows, numeric: [2, 3, 4, 5, 6] }, percent)
}

// The lines under the table of stones to issue.
pub fn spares_notes(layout: Layout, percent: SparePercent) -> List<Text> {
  if percent == 0 { return [] }

  var notes: List<Text> = [
    "Spares are {percent}% for sizes up to {largest_with_spares} mm. Unused spares go back to the safe.",
  ]
  for index, packet in layout.stock.packets {
    spares = Spares.of(layout, index, percent)
    if spares.count < spares.wanted {
      notes.push(
        "Too few are left in {packet.label} for its spares: {spares.wanted - spares.count} short."
      )
    }
  }

  notes
}

fn carats_text(weight: Carats?) -> Text {
  if weight is some(carats) { "{carats}" } else { "unknown" }
}

pub fn metal_table(design: Design, layout: Layout) -> Table {
  plate = design.plate
  weight = gold.estimate(layout, plate)
  rows: List<List<Text>> = [
    ["{plate.alloy.karats}K gold, {plate.alloy.density} g/cm³", "Grams"],
    [
      "Plate of {weight.area.to_fixed(1)} mm², {plate.thickness} mm thick",
      weight.blank.to_fixed(3),
    ],
    ["Less the seats", weight.seats.to_fixed(3)],
    ["Estimated metal weight", weight.net.to_fixed(3)],
    ["Fine gold in that", weight.fine_gold.to_fixed(3)],
  ]
  Table { rows, numeric: [1] }
}

pub fn settings_table(layout: Layout) -> Table {
  // After the headings, there's just a row for each stone, with its number and its packet.
  claim result.rows.size == layout.stones.size + 1
  claim every index, stone in layout.stones {
    result.rows[index + 1][0] == "{index + 1}"
      and result.rows[index + 1][1] == layout.stock.packets[stone.packet].label
  }

  var rows: List<List<Text>> = [["No.", "Packet", "Stone", "Right mm", "Down mm"]]
  bounds = layout.outline.bounds() else return Table { rows, numeric: [] }
  for index, stone in layout.stones {
    packet = layout.stock.packets[stone.packet]
    rows.push([
      "{index + 1}",
      packet.label,
      packet.description(),
      mm_text(stone.center.x),
      mm_text(stone.center.y - bounds.top),
    ])
  }

  Table { rows, numeric: [0, 3, 4] }
}

// The pendant from the front, large enough for every stone to show its number.
fn map_text(layout: Layout) -> Text {
  bounds = layout.outline.bounds() else return ""
  (width, height) = (F64(2 * bounds.half_width), F64(bounds.bottom - bounds.top))
  var dot = max(width, height) / F64(2 * map_columns)
  if layout.stones.map(stone => stone.radius).min() is some(smallest) {
    dot = min(dot, F64(2 * smallest - 1) / dots_for_number("{layout.stones.size}".size))
  }

  columns = (width / dot / 2.0 + 2.0).floor().to_int() else panic("an outline has a size")
  rows = (height / dot / 4.0 + 2.0).floor().to_int() else panic("an outline has a size")
  var map = Picture.new(columns, rows, vec2(0.0, F64(bounds.top + bounds.bottom) / 2.0), dot)
  map.outline(layout, Style {})
  for stone in layout.stones {
    map.circle(stone.center.vector(), F64(stone.radius), Style {})
  }

  var frame = Frame.new((columns, rows))
  map.paint(edit frame)
  map.paint_numbers(edit frame, layout)
  frame.text()
}

pub fn text(design: Design, plan: Plan, percent: SparePercent = 0) -> Text {
  proved require is_arranged(design, plan)

  layout = plan.layout
  var sections: List<Text> = ["PENDANT JOB SHEET\n{summary(layout)}"]
  left_out = warnings(design, plan)
  if not left_out.is_empty() { sections.push("NOT SET AS DRAWN\n{left_out.join("\n")}") }
  sections.push("SETTING MAP, FROM THE FRONT\n{map_text(layout)}")
  notes = spares_notes(layout, percent).join("\n")
  sections.push("STONES TO ISSUE\n{requisition_table(layout, percent).text()}{notes}")
  sections.push("METAL\n{metal_table(design, layout).text().trim_end()}\n{metal_note}")
  sections.push("SETTINGS, FROM THE CENTER LINE AND THE TOP\n{settings_table(layout).text()}")
  sections.map(section => "{section.trim_end()}\n").join("\n")
}
