// What happens to a design when a packet runs short.
import json
import ./arrange { arrange }
import ./curve { Knot }
import ./design { Cluster, Design, Part, Row, Taper }
import ./desk { Desk, down, example_design, example_rates, example_stock, right }
import ./geometry { Point }
import ./gold
import ./money
import ./piece
import ./plan { Plan }
import ./quote { Quote }
import ./rates { Rates }
import ./requisition
import ./samples {
  at, corner, labels, on_plate, on_rectangle, reading, rubies, settings_of, square_knots, stock_of,
}
import ./shapes { Shape }
import ./sheet_text
import ./stock { Packet, Stock }

// The center and radius of each stone, in the order of their numbers.
fn settings(plan: Plan) -> List<(Point, Int)> {
  plan.layout.stones.map(stone => (stone.center, Int(stone.radius)))
}

test "the example drop without its emerald has the other 215 stones where they were" {
  design = json.decode<Design>(example_design)
  whole = arrange(design, Stock.from_csv(example_stock))
  packets = example_stock.replace(
    "E-700,emerald,7.00,1,1.280,25000\n",
    each("E-700,emerald,7,0,1.28,25000\n", ""),
  )
  short = arrange(design, Stock.from_csv(packets))
  expect short.layout.stones.size == 215 and settings(short) == settings(whole)[1..]
  expect requisition.total_carats(short.layout) == 3.241
  expect gold.estimate(short.layout, design.plate).net.to_fixed(3) == "8.705"
  expect sheet_text.warnings(design, short)
    == ["Part 1, emerald main stone: 1 left out, short of stock (1 of 7.00 mm)"]
  expect not sheet_text.text(design, short).contains("E-700")
}

test "a taper that's short of two sizes gives them both, largest first" {
  row = Row { knots: [corner(8.0, -15.0), corner(8.0, 15.0)], taper: :tail }
  parts: List<Part> = [rubies(:row(row), 3, 2)]
  expect sheet_text.warnings(Design { parts }, on_plate(parts, ["A,ruby,3,2", "B,ruby,2,4"]))
    == ["Part 1, ruby row: 20 left out, short of stock (6 of 3.00 mm, 14 of 2.00 mm)"]
}

test "pavé gives the size in which its missing stones were counted" {
  pave = Part { form: :pave, kind: "sapphire", largest: 2, smallest: 1.5 }
  design = Design { ..json.decode<Design>(example_design), parts: [pave] }
  expect sheet_text.warnings(design, arrange(design, Stock.from_csv(example_stock)))
    == ["Part 1, sapphire pavé: 103 left out, short of stock (103 of 1.50 mm)"]
}

test "halos stay around a pair of main stones that are missing" {
  halo = Cluster { center: at(8.0, 0.0), rings: 1 }
  parts = [
    rubies(:main_stone(at(8.0, 0.0)), 6, 6),
    Part { form: :cluster(halo), kind: "diamond", largest: 2, smallest: 2 },
  ]
  plan = on_rectangle(parts, ["R,ruby,6,1", "D,diamond,2,80"])
  right_side = plan.layout.stones.filter(stone => stone.center.x > 0)
  expect plan.missing(0, :out_of_stock) == 2 and plan.layout.stones.size == 22
  expect right_side.size == 11
    and right_side.all(
      stone => ((stone.center.vector() - halo.center.vector()).length() - 4200.0).abs() < 5.0
    )
}

test "pavé stays out of the empty end of a short border" {
  pave = Part { form: :pave, kind: "diamond", largest: 1.5, smallest: 1.5 }
  design = Design { outline: Shape.drop.knots(), parts: [rubies(:border, 1.5, 1.5), pave] }
  whole = arrange(design, stock_of(["R,ruby,1.5,80", "D,diamond,1.5,400"]))
  short = arrange(design, stock_of(["R,ruby,1.5,40", "D,diamond,1.5,400"]))
  expect short.missing(0, :out_of_stock) == 14
  expect settings_of(short, 1).size == 180 and settings_of(short, 1) == settings_of(whole, 1)
}

test "c anywhere on a missing main stone's place adds a halo, and the place keeps its ×" {
  design = Design { outline: Shape.oval.knots(), parts: [rubies(:main_stone(at(0.0, 0.0)), 6, 6)] }
  var desk = Desk.new(design, stock_of(["D,diamond,2,80"]))
  screen = desk.press("{right.repeat(4)}{down.repeat(4)}c")
  expect desk.app.design.parts[1].form == :cluster(Cluster { center: at(0.0, 0.0), rings: 1 })
  expect screen.contains("11 stones")
    and screen.lines().any(line => line.cut_text("│").0.contains("×"))
}

test "a missing stone that wouldn't fit keeps no place, whether or not its packet is listed" {
  pave = Part { form: :pave, kind: "diamond", largest: 3, smallest: 3 }
  packets: List<Text> = ["D,diamond,3,999", each("R,ruby,6,0", "R,ruby,5,9")]
  plan = on_rectangle([rubies(:main_stone(at(13.0, 0.0)), 6, 6), pave], packets)
  expect plan.missing(0, :near_edge) == 2 and plan.missing(0, :out_of_stock) == 0
  expect settings(plan) == settings(on_rectangle([pave], packets))
}

test "pavé that has run out keeps no place from the next" {
  diamonds = Part { form: :pave, kind: "diamond", largest: 3, smallest: 3 }
  packets: List<Text> = ["R,ruby,3,9", "D,diamond,3,999"]  // The rubies fill just the top line.
  plan = on_rectangle([rubies(:pave, 3, 3), diamonds], packets)
  expect settings_of(plan, 0).size == 9 and plan.layout.waiting.is_empty()
  expect settings(plan) == settings(on_rectangle([diamonds], packets))
}

test "a cluster's missing center keeps the largest size that fits" {
  parts = [rubies(:cluster(Cluster { center: at(13.0, 0.0), rings: 1 }), 4, 2)]
  plan = on_rectangle(parts, ["A,ruby,4,1", "B,ruby,2,1"])
  expect plan.gaps[0].diameter == 2 and plan.gaps[0].reason == :out_of_stock
  expect plan.layout.place_at(at(-13.0, 0.0))?.radius == 1000
}

test "a row with no pair in any size keeps the places of a size that fits" {
  knots = [corner(13.6, 0.0), corner(13.6, 7.0)]
  parts = [rubies(:row(Row { knots, taper: :even }), 3, 1)]
  whole = on_rectangle(parts, ["A,ruby,3,99", "B,ruby,2,99", "C,ruby,1,99"])
  short = on_rectangle(parts, ["A,ruby,3,99", "B,ruby,2,1", "C,ruby,1,1"])
  expect short.missing(0, :out_of_stock) == 8 and short.missing(0, :near_edge) == 0
  expect short.layout.waiting == whole.layout.places()
}

fn ruby_row(from: Knot, to: Knot, taper: Taper) -> Part {
  rubies(:row(Row { knots: [from, to], taper }), 2.5, 1.5)
}

fn with_two_mm(count: Int, row: Part) -> Plan {
  on_rectangle([row], ["A,ruby,2.5,20", "B,ruby,2,{count}", "C,ruby,1.5,40"])
}

test "a short size goes beside the largest stones, and on a tie, nearer the first point" {
  (top, bottom) = (corner(5.0, -12.0), corner(5.0, 12.0))
  expect reading(with_two_mm(2, ruby_row(top, bottom, :ends)))
    == "1.5 1.5 1.5 1.5 2 2.5 2.5 1.5 1.5 1.5 1.5 1.5"
  expect reading(with_two_mm(4, ruby_row(top, bottom, :ends)))
    == "1.5 1.5 1.5 1.5 2 2.5 2.5 2 1.5 1.5 1.5 1.5"
  expect reading(with_two_mm(2, ruby_row(bottom, top, :ends)))
    == "1.5 1.5 1.5 1.5 1.5 2.5 2.5 2 1.5 1.5 1.5 1.5"
}

test "a short size goes beside the largest stones in a row that's drawn in to the center line" {
  row = ruby_row(corner(12.0, 0.0), corner(0.0, 0.0), :ends)
  expect reading(with_two_mm(2, row)) == "1.5 1.5 1.5 2 2.5 2.5"
}

test "a packet's odd stone doesn't make a taper grow where it runs along the center line" {
  knots = [corner(12.0, -18.0), corner(0.0, -6.0), corner(0.0, 0.0), corner(4.0, 4.0)]
  row = rubies(:row(Row { knots, taper: :tail }), 2.5, 1.5)
  expect reading(with_two_mm(40, row)) == "2.5 2.5 2.5 2 2 2 2 2 2 1.5 1.5 1.5 1.5 1.5"
  expect reading(with_two_mm(1, row)) == "2.5 2.5 2.5{" 1.5".repeat(11)}"
}

test "a taper whose packets hold just enough uses them in the order that they're listed" {
  parts = [ruby_row(corner(12.0, 0.0), corner(0.0, 0.0), :ends)]
  plan = on_rectangle(parts, [
    "A,ruby,2.5,2", "B,ruby,2.5,1", "C,ruby,2,2", "D,ruby,2,4", "E,ruby,1.5,2",
  ])
  expect reading(plan) == "1.5 2 2 2 2.5 2.5" and labels(plan).join("") == "AABCCDDDDEE"
}

test "a stone that steps down for want of room doesn't hold back the rest of its taper" {
  opal = Part { form: :main_stone(at(3.2, -9.3)), kind: "opal", largest: 1, smallest: 1 }
  row = ruby_row(corner(5.0, -12.0), corner(5.0, 12.0), :tail)
  plan = on_rectangle(
    [opal, row],
    ["O,opal,1,2", "A,ruby,2.5,20", "B,ruby,2,{each(40, 2)}", "C,ruby,1.5,40"],
  )
  expect labels(plan).join("").starts_with("OOAABBAA")
}

// A ruby row down the square that tapers from 3 to 1.25 mm, with the example's weights and rates.
fn with_rubies(x: F64, reach: F64, taper: Taper, counts: [Size]) -> (Design, Plan) {
  row = Row { knots: [corner(x, -reach), corner(x, reach)], taper }
  design = Design { outline: square_knots(40.0), parts: [rubies(:row(row), 3, 1.25)] }
  listed = Stock.from_csv(example_stock)
  packets = List.filled_by(3, index => {
    label = ["R-300", "R-200", "R-125"][index]
    packet =
      listed.packets.first_where(other => other.label == label) else panic("the example has it")
    Packet { ..packet, count: counts[index] }
  })

  (design, arrange(design, Stock { packets }))
}

// The finished piece's diameters on the right half, from the top down. Those to buy are in
// brackets.
fn finished(design: Design, plan: Plan) -> Text {
  piece.gems(design, plan)
    .filter(gem => gem.place.center.x >= 0)
    .sorted_by(gem => gem.place.center.y)
    .map(gem => {
      size = F64(gem.place.radius) / 500.0
      if gem.is_to_buy { "[{size}]" } else { "{size}" }
    })
    .join(" ")
}

fn total(design: Design, plan: Plan) -> Text? {
  money.text(try Quote.of(design, plan, Rates.from_csv(example_rates)).totals?.total)
}

test "a taper that has to wait for stones keeps its full sizes, and buying those finishes it" {
  (design, short) = with_rubies(8.0, 15.0, :tail, [2, 4, 4])
  expect finished(design, short)
    == "3 [3] 2 2 [2] [2] [2] [2] [2] [2] 1.25 1.25 [1.25] [1.25] [1.25]"
  expect sheet_text.warnings(design, short)
    == ["Part 1, ruby row: 20 left out, short of stock (2 of 3.00 mm, 12 of 2.00 mm, 6 of 1.25 mm)"]

  (_, bought) = with_rubies(8.0, 15.0, :tail, [4, 16, 10])
  expect bought.layout.stones.size == 30 and sheet_text.warnings(design, bought).is_empty()
  expect total(design, short) == "₹3,34,889" and total(design, bought) == "₹3,34,889"
}

test "a taper still steps down if that sets all of it" {
  (design, plan) = with_rubies(8.0, 15.0, :tail, [2, 4, 24])
  expect finished(design, plan) == "3 2 2{" 1.25".repeat(12)}"
  expect sheet_text.warnings(design, plan).is_empty()
}

test "a taper to both ends that has to wait sets the places nearest its middle" {
  (design, plan) = with_rubies(5.0, 12.0, :ends, [2, 2, 6])
  expect finished(design, plan) == "1.25 1.25 [2] [2] 2 3 [3] [2] [2] [2] 1.25 [1.25]"
  expect sheet_text.problems(plan, 0)
    == ["14 left out, short of stock (2 of 3.00 mm, 10 of 2.00 mm, 2 of 1.25 mm)"]
}
