// Reads the printed sheets of any job as the office would, and checks them against its stones.
import json
import math { pi }
import vectors { vec2 }
import ./arrange { arrange }
import ./design { Design, Part, Row }
import ./desk { Desk, example_design, example_stock }
import ./plan { Bareness, Plan }
import ./reader { between, cells, section }
import ./ruler
import ./samples { at, corner, rubies, square_knots }
import ./sheet_page
import ./sheet_text
import ./sketches { any_job }
import ./spares { SparePercent }
import ./stock { Carats, Stock }

fn arranged(seed: u64) -> (Design, Plan) {
  (design, stock) = any_job(seed)
  (design, arrange(design, stock))
}

fn number(text: Str) -> F64 { text.to_float() else panic("{text} isn't a number") }

// The numbers in a list such as "1-3, 7".
fn numbers_in(runs: Str) -> List<Int> {
  var numbers = List<Int>()
  for run in runs.split_text(", ") {
    (first, last) = run.cut('-')
    (some(low), some(high)) = (first.to_int(), (last else first).to_int()) else panic("{run}")
    for value in low..=high { numbers.push(value) }
  }

  numbers
}

test "in any job, the list of settings has each stone, with its packet and its place" (seed: u64) {
  (design, plan) = arranged(seed)
  layout = plan.layout
  rows = cells(section(sheet_text.text(design, plan), "AND THE TOP"))[1..]
  top = layout.outline.edges.map(edge => edge.from.y).min() else panic("a job has an outline")
  expect rows.size == layout.stones.size
  for index, stone in layout.stones {
    (row, packet) = (rows[index], layout.stock.packets[stone.packet])
    expect row[..3] == ["{index + 1}", packet.label, "{packet.diameter} mm {packet.kind}"]
    expect (number(row[3]) * 1000.0 - F64(stone.center.x)).abs() < 5.1
    expect (number(row[4]) * 1000.0 - F64(stone.center.y - top)).abs() < 5.1
  }
}

test "in any job, the stones to issue are exactly those in the list of settings" (seed: u64) {
  (design, plan) = arranged(seed)
  text = sheet_text.text(design, plan)
  settings = cells(section(text, "AND THE TOP"))[1..]
  issues = cells(section(text, "STONES TO ISSUE"))[1..]

  var line = 0, total: Carats? = 0
  for packet in plan.layout.stock.packets {
    own = settings.filter(row => row[1] == packet.label).filter_map(row => row[0].to_int())
    if own.is_empty() { continue }

    carats = packet.carats_each.map(weight => Carats.units(weight.units * own.size))
    total = if (total, carats) is (some(before), some(more)) { before + more } else { none }
    expect own.size <= packet.count and numbers_in(issues[line][6]) == own
    expect issues[line][..3] == [packet.label, packet.kind, "{packet.diameter}"]
    expect issues[line][3..6] == ["{own.size}", "{packet.count - own.size}", weight_text(carats)]
    line += 1
  }

  expect issues[line..] == [["Total", "{settings.size}", weight_text(total)]]
  expect text.lines()[1].contains(" mm, {settings.size} stone")
}

fn weight_text(carats: Carats?) -> Text { carats.map(weight => "{weight}") else "unknown" }

test "in any job, the gold is a plate less a cone for each stone that's listed" (seed: u64) {
  (design, plan) = arranged(seed)
  text = sheet_text.text(design, plan)
  (karats, density) = [(14.0, 13.1), (18.0, 15.6), (22.0, 17.8)][Int(design.plate.alloy)]
  thickness = ruler.length(design.plate.thickness) / 1000.0

  // In millimeters, by the trapezoid rule and by the volume of a cone that's cut short.
  var area = 0.0, hollow = 0.0
  for edge in plan.layout.outline.edges {
    area += F64(edge.from.x + edge.to.x) / 2e3 * F64(edge.to.y - edge.from.y) / 1e3
  }

  for row in cells(section(text, "AND THE TOP"))[1..] {
    front = number(row[2].cut(' ').0) / 2.0
    back = front / 2.0
    hollow += pi * thickness / 3.0 * (front * front + front * back + back * back)
  }

  (blank, seats) = (area.abs() * thickness * density / 1000.0, hollow * density / 1000.0)
  rows = cells(section(text, "\nMETAL"))
  expect rows[0][0] == "{karats}K gold, {density} g/cm³" and seats < blank
  for index, grams in [blank, seats, blank - seats, (blank - seats) * karats / 24.0] {
    expect (number(rows[index + 1][1]) - grams).abs() < 0.000_51
  }
}

// Measures a part's kept places, on both sides. Pavé keeps none, and ends in its smallest size.
fn missing_sizes(design: Design, plan: Plan, index: Size) -> Text {
  (part, layout) = (design.parts[index], plan.layout)
  if part.form == :pave {
    return "{plan.missing(index, :out_of_stock)} of {part.sizes(layout.stock).min() else 50} mm"
  }

  own = layout.waiting.filter(
    place => plan.gaps.any(
      gap => gap.part == index
        and gap.reason == :out_of_stock
        and (
          vec2(gap.center.x.abs(), gap.center.y)
            - vec2(F64(place.center.x.abs()), F64(place.center.y))
        ).length() < 1.0
    )
  )
  var counts = Map<Int, Int>()
  for place in own.sorted_by(place => -place.radius) { counts.increment(place.radius) }
  counts.map((radius, count) => "{count} of {(F64(radius) / 500.0).to_fixed(2)} mm").join(", ")
}

test "in any job, the warnings count each stone that's left out, and no others" (seed: u64) {
  check_warnings(seed)
}

test "the warnings are complete in a job whose row has a wide space" {
  (design, plan) = arranged(575)
  expect sheet_text.text(design, plan).contains("a wide space")
  check_warnings(575)
}

table wording(bareness: Bareness) -> Str {
  :on_stem      => "smaller stones leave part of a stem bare"
  :stepped_down => "smaller stones leave part of the row bare"
  :wide_space   => "a wide space leaves part of the row bare"
}

fn check_warnings(seed: u64) {
  (design, plan) = arranged(seed)
  var expected = List<Text>()
  for index, part in design.parts {
    (name, before) = ("Part {index + 1}, {part.kind} {part.form.title()}", expected.size)
    var counts = Map<Text, Int>()
    for gap in plan.gaps {
      if gap.part != index { continue }
      counts.get_or_insert(gap.reason.reason, 0) += if gap.center.x.abs() < 0.5 { 1 } else { 2 }
    }

    for reason, count in counts {
      sizes = if reason == "short of stock" {
        " ({missing_sizes(design, plan, index)})"
      } else {
        ""
      }

      expected.push("{name}: {count} left out, {reason}{sizes}")
    }

    for bare in plan.bare_rows {
      if bare.part == index { expected.push("{name}: {wording(bare.bareness)}") }
    }

    if expected.size == before and plan.layout.stones.all(stone => stone.part != index) {
      expected.push("{name}: no room for any stones")
    }
  }

  expect section(sheet_text.text(design, plan), "NOT SET AS DRAWN").sorted() == expected.sorted()
}

// A number on the map in text, and the column and row of its middle.
data Label { number: Int, column: F64, row: F64 }

// The numbers on the map, and the first and last columns and rows that the drawing reaches.
fn read_map(lines: [Text]) -> (List<Label>, List<Int>, List<Int>) {
  var labels = List<Label>(), columns = List<Int>(), rows = List<Int>()
  for row, line in lines {
    var digits = ""
    for column, char in "{line} ".char_list() {
      if char != ' ' {
        columns.push(column)
        rows.push(row)
      }

      if char.is_digit() {
        digits.push_char(char)
      } else if digits.to_int() is some(value) {
        labels.push(Label {
          number: value,
          column: F64(column) - F64(digits.size + 1) / 2.0,
          row: F64(row),
        })

        digits.clear()
      }
    }
  }

  (labels, columns.sorted(), rows.sorted())
}

test "in any job, the map in text has each stone's number once, on that stone" (seed: u64) {
  (design, plan) = arranged(seed)
  map = between(sheet_text.text(design, plan), "FROM THE FRONT\n", "STONES TO ISSUE")[0]
  (labels, columns, rows) = read_map(map.lines().map(line => "{line}"))
  stones = plan.layout.stones
  expect labels.map(label => label.number).sorted()
    == List.filled_by(stones.size, index => index + 1)

  // The outline gives the scale.
  bounds = plan.layout.outline.bounds() else panic("a job has an outline")
  [left, .., right] = columns else panic("the outline is drawn")
  [top, .., bottom] = rows else panic("the outline is drawn")
  for label in labels {
    center = stones[label.number - 1].center
    across = F64(center.x + bounds.half_width) / F64(2 * bounds.half_width)
    down = F64(center.y - bounds.top) / F64(bounds.bottom - bounds.top)
    expect (F64(left) + across * F64(right - left) - label.column).abs() <= 1.0
    expect (F64(top) + down * F64(bottom - top) - label.row).abs() <= 1.0
  }
}

fn attribute(element: Str, name: Str) -> F64 { number(between(element, " {name}=\"", "\"")[0]) }

test "in any job, the map on the page has the outline, and each stone with its number" (seed: u64) {
  (design, plan) = arranged(seed)
  (html, layout) = (sheet_page.page(design, plan).into_text(), plan.layout)
  [left, top, width, height] =
    between(html, "viewBox=\"", "\"")[0].words().map(number) else panic("a box has four numbers")
  corners = layout.outline.edges.map(edge => edge.from)
  expect between(html, "points=\"", "\"") == [corners.map(at => "{at.x},{at.y}").join(" ")]
  expect corners.all(at => left < F64(at.x) < left + width and top < F64(at.y) < top + height)

  (circles, labels) = (between(html, "<circle", "/>"), between(html, "<text", "</text>"))
  expect circles.size == layout.stones.size and labels.size == layout.stones.size
  for index, disc in ruler.stones(layout) {
    (circle, label) = (circles[index], labels[index])
    expect vec2(attribute(circle, "cx"), attribute(circle, "cy")) == disc.center
    expect attribute(circle, "r") == disc.radius and label.ends_with(">{index + 1}")
    expect (vec2(attribute(label, "x"), attribute(label, "y")) - disc.center).length()
      < disc.radius / 2.0
  }
}

// The cells of each row that aren't empty.
fn table_rows(html: Str) -> List<List<Text>> {
  between(html, "<tr>", "</tr>").map(row => between(row, "\">", "</t").filter(cell => cell != ""))
}

test "in any job, the page has the same tables and warnings as the text" (seed: u64) {
  (design, plan) = arranged(seed)
  (html, text) = (sheet_page.page(design, plan).into_text(), sheet_text.text(design, plan))
  expect between(html, "<li>", "</li>") == section(text, "NOT SET AS DRAWN")
  expect between(html, "<p>", "</p>") == [text.lines()[1], sheet_text.metal_note]

  metal = section(text, "\nMETAL").filter(line => line != sheet_text.metal_note)
  expect table_rows(html)
    == cells(section(text, "STONES TO ISSUE") + metal + section(text, "AND THE TOP"))
}

// The rows of the table of stones to issue, and the notes under it.
fn requisition_in(text: Str) -> (List<List<Text>>, List<Text>) {
  lines = section(text, "STONES TO ISSUE")
  total = lines.find_where(line => line.starts_with("Total ")) else panic("it has a total")
  (cells(lines[..=total]), copy lines[total + 1..])
}

// Each packet's label, with its numbers to issue, spare and left, and then the totals.
fn spares_in(design: Design, percent: SparePercent) -> List<Text> {
  text = sheet_text.text(design, arrange(design, Stock.from_csv(example_stock)), percent)
  requisition_in(text).0[1..]
    .map(row => if row[0] == "Total" { row.join(" ") } else { "{row[0]} {row[3..6].join(" ")}" })
}

test "the example drop has 15 spares at 5%, 25 at 10% and 56 at 25%" {
  drop = json.decode<Design>(example_design)
  expect spares_in(drop, 5) == [
    "D-100 5 1 394",
    "D-135 120 6 114",
    "D-150 54 3 143",
    "D-175 14 1 105",
    "R-125 5 1 84",
    "R-150 4 1 75",
    "R-175 3 1 46",
    "R-200 6 1 33",
    "R-250 3 0 12",
    "R-300 1 0 6",
    "E-700 1 0 0",
    "Total 216 15 4.5210",
  ]
  expect ["D-135 120 12 108", "D-150 54 6 140", "D-175 14 2 104", "Total 216 25 4.5210"].all(
    row => spares_in(drop, 10).has(row)
  )
  expect spares_in(drop, 25).last() == "Total 216 56 4.5210"
}

test "a main stone of 2 mm has a spare, and one of 2.5 mm has none" {
  parts = [
    rubies(:row(Row { knots: [corner(8.0, -15.0), corner(8.0, 15.0)], taper: :even }), 2, 2),
    Part { form: :main_stone(at(0.0, 0.0)), kind: "diamond", largest: 2, smallest: 2 },
    Part { form: :main_stone(at(0.0, 10.0)), kind: "diamond", largest: 2.5, smallest: 2.5 },
  ]
  expect spares_in(Design { outline: square_knots(40.0), parts }, 10)
    == ["D-200 1 1 78", "D-250 1 0 23", "R-200 28 3 9", "Total 30 4 1.3500"]
}

type SomeSpares = SparePercent where it > 0

test "in any job, spares are taken from what's left of the small packets" (
  seed: u64,
  percent: SomeSpares,
) {
  (design, plan) = arranged(seed)
  var expected = requisition_in(sheet_text.text(design, plan)).0, total = 0
  var notes: List<Text> = [
    "Spares are {percent}% for sizes up to 2.00 mm. Unused spares go back to the safe.",
  ]
  last = expected.size - 1
  for edit row in expected[1..last] {
    // Takes one stone at a time, until there are enough.
    var spare = 0, short = 0, left = row[4].to_int() else panic("it's a count")
    while number(row[2]) <= 2.0 and F64(100 * (spare + short)) < F64(percent) * number(row[3]) {
      if left > 0 { (spare, left) = (spare + 1, left - 1) } else { short += 1 }
    }

    row[4] = "{left}"
    row.insert(4, "{spare}")
    total += spare
    if short > 0 {
      notes.push("Too few are left in {row[0]} for its spares: {short} short.")
    }
  }

  expected[0].insert(4, "Spare")
  expected[last].insert(2, "{total}")
  expect requisition_in(sheet_text.text(design, plan, percent)) == (expected, notes)
}

// All of a sheet but what's between two headings.
fn outside(text: Str, heading: Str, next: Str) -> Text {
  text.replace(between(text, heading, next)[0], "")
}

test "in any job, spares change only the stones to issue, and the page has them as the text does" (
  seed: u64,
  percent: SomeSpares,
) {
  (design, plan) = arranged(seed)
  (html, text) =
    (sheet_page.page(design, plan, percent).into_text(), sheet_text.text(design, plan, percent))
  expect outside(text, "STONES TO ISSUE", "\nMETAL")
    == outside(sheet_text.text(design, plan), "STONES TO ISSUE", "\nMETAL")
  expect outside(html, "Stones to issue", "<h2>")
    == outside(sheet_page.page(design, plan).into_text(), "Stones to issue", "<h2>")

  issued = between(html, "Stones to issue", "<h2>")[0]
  expect (table_rows(issued), between(issued, "<p>", "</p>")) == requisition_in(text)
}

test "in any job, the stock page has the job sheet's spares and what's left" (
  seed: u64,
  percent: SomeSpares,
) {
  (design, stock) = any_job(seed)
  var desk = Desk.new(design, stock, spares: percent)
  desk.session.resize((80, 60))
  shown =
    cells(desk.press("s").lines().filter_map(line => line.strip_prefix("│ ")).map(line => "{line}"))
  issues = requisition_in(sheet_text.text(design, desk.app.plan.value, percent)).0
  for packet in stock.packets {
    issue = issues.first_where(row => row[0] == packet.label)
    figures: List<Text> = if issue is some(row) { row[3..6] } else { ["0", "0", "{packet.count}"] }
    expect shown.any(row => row[0] == packet.label and row[2..6] == ["{packet.count}"] + figures)
  }
}
