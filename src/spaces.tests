// Room between a row's stones, which gets another stone or a warning.
import random
import ./arrange { arrange }
import ./curve { Knot }
import ./design { Design, Part, Row, Taper }
import ./desk { Desk }
import ./geometry { Vector }
import ./ruler { all_along, clear_margin, may_have_room, with_room }
import ./samples {
  at, corner, from_example_stock, on_plate, one_row, reading, rubies, settings_of, smooth, stock_of,
}
import ./sheet_text
import ./sketches { any_slim_curve, any_wide_curve }
import ./stock { Diameter, Stock }
import ./stretches

const bare_row = "smaller stones leave part of the row bare"

// A row that tapers from 4 mm to its last point, on a plate of 40 by 40 mm.
fn taper_through(knots: List<Knot>, smallest: Diameter = 1) -> Design {
  one_row(knots, :tail, "diamond", 4, smallest)
}

fn with_large(count: Int) -> Stock { stock_of(["L,diamond,4,{count}", "S,diamond,1,400"]) }

test "the sheet and the screen say once that a short packet leaves holes in a row" {
  design = taper_through([smooth(0.0, -15.0), smooth(0.0, 15.0)])
  plan = arrange(design, with_large(1))
  expect plan.layout.stones.size == 12 and plan.layout.waiting.is_empty()
  expect sheet_text.warnings(design, plan) == ["Part 1, diamond row: {bare_row}"]
  expect sheet_text.warnings(design, arrange(design, with_large(400))).is_empty()

  var desk = Desk.new(design, with_large(1))
  screen = desk.press("\t")
  expect screen.contains("smaller stones leave part of the") and screen.contains("row bare")
}

test "the arms of a Y get that warning too" {
  design = taper_through([corner(0.0, 15.0), corner(0.0, 5.0), corner(12.0, -15.0)])
  plan = arrange(design, with_large(3))
  expect plan.layout.stones.size == 19
  expect sheet_text.warnings(design, plan) == ["Part 1, diamond row: {bare_row}"]
}

test "stones that step down and leave no room for another get no warning" {
  design = taper_through([smooth(8.0, -15.0), smooth(8.0, 15.0)], 1.5)
  plan = from_example_stock(design)
  expect plan.layout.stones.size == 24 and sheet_text.warnings(design, plan).is_empty()
}

test "two stones with a left-out place between them aren't neighbors" {
  // Of the two places for 4 mm stones, the first steps down, and the opal takes the second.
  var design = taper_through([smooth(8.0, 0.0), smooth(8.0, 8.2)])
  design.parts.push(Part { form: :main_stone(at(8.0, 4.2)), kind: "opal", largest: 1, smallest: 1 })
  plan = arrange(design, stock_of(["L,diamond,4,1", "S,diamond,1,400", "O,opal,1,2"]))
  expect settings_of(plan, 0).map(setting => setting.1) == List.filled(6, 500)
  expect sheet_text.problems(plan, 0) == ["2 left out, too near another stone"]
}

test "a row's only stone can leave room after it" {
  design = taper_through([smooth(8.0, 0.0), smooth(8.0, 2.5)])
  expect sheet_text.problems(arrange(design, with_large(2)), 0).is_empty()
  expect sheet_text.problems(arrange(design, with_large(1)), 0) == [bare_row]
}

test "a stem's stone that steps down can leave room on the arm beside it" {
  design = taper_through([corner(9.0, -9.0), corner(0.0, 18.0), corner(0.0, -6.0)])
  packets: List<Text> = ["A,diamond,4,99", "C,diamond,2,99", "D,diamond,1.5,99", "E,diamond,1,99"]
  expect sheet_text.problems(arrange(design, stock_of(packets + ["B,diamond,3,99"])), 0).is_empty()
  expect sheet_text.problems(arrange(design, stock_of(packets + ["B,diamond,3,2"])), 0)
    == [bare_row]
}

fn upright(length: F64) -> List<Knot> { [smooth(8.0, 0.0), smooth(8.0, length)] }

test "a short taper gets the largest stone that fits between its ends" {
  (plan, sizes) = each(
    (from_example_stock(one_row(upright(4.5), :ends, "ruby", 3, 1.25)), "1.25 2.5 1.25"),
    (from_example_stock(one_row(upright(5.0), :ends, "diamond", 4, 1)), "1 2.5 1"),
    (from_example_stock(one_row(upright(4.0), :tail, "ruby", 3, 1.25)), "3 1.25 1.25"),
  )
  expect reading(plan) == sizes and sheet_text.problems(plan, 0).is_empty()
}

test "a stone that's added to a taper is its largest point, and can be short like any other" {
  row = rubies(:row(Row { knots: upright(4.5), taper: :ends }), 3, 1.25)
  packets: List<Text> = ["A,ruby,3,9", "B,ruby,2.5,1", "C,ruby,1.25,4"]
  expect sheet_text.problems(on_plate([row], packets), 0)
    == ["2 left out, short of stock (2 of 2.50 mm)"]
  expect reading(on_plate([row], packets + ["D,ruby,2,2"])) == "1.25 2 1.25"
}

test "stones that step down beside the edge get more between them" {
  // It has two seats for 4 mm and four for 1 mm, and gains a stone after each of the first two.
  knots = [smooth(19.2, 0.0), smooth(19.2, 11.2)]
  plan = on_plate([rubies(:row(Row { knots, taper: :tail }), 4, 1)], ["A,ruby,4,99", "B,ruby,1,99"])
  expect reading(plan) == "1{" 1".repeat(7)}" and sheet_text.problems(plan, 0).is_empty()
}

test "room that no stone could take without the taper growing again gets a warning" {
  // A stone of 1 mm would fit in the corner, between two of 4 mm.
  knots = [corner(5.0, 0.0), corner(5.0, 3.0), corner(18.0, 3.0)]
  plan = on_plate([rubies(:row(Row { knots, taper: :tail }), 4, 1)], ["A,ruby,4,99", "B,ruby,1,99"])
  expect plan.layout.place_at(at(5.0, 3.0)) is none
  expect sheet_text.problems(plan, 0) == ["a wide space leaves part of the row bare"]
}

test "a short row that doubles back has a pair at its turn" {
  knots = [corner(0.0, 0.0), corner(3.0, 5.5), corner(3.5, 0.5)]
  plan = from_example_stock(one_row(knots, :even, "ruby", 3, 3))
  expect plan.layout.stones.size == 5 and sheet_text.problems(plan, 0).is_empty()
  expect plan.layout.stones.any(stone => stone.center == at(3.0, 5.5))
}

test "a turn that's too near its twin is reported" {
  knots = [corner(2.5, 2.0), corner(1.0, -1.0), corner(0.0, 2.5)]
  plan = from_example_stock(one_row(knots, :even, "diamond", 2, 2))
  expect sheet_text.problems(plan, 0) == ["2 left out, too near another stone"]
  expect plan.gaps.map(gap => gap.center) == [at(1.0, -1.0).vector()]
}

test "a row of one size takes a smaller size if that lets it reach its turn" {
  knots = [corner(13.0, 4.5), corner(18.0, 7.0), corner(17.5, 2.5)]
  plan =
    on_plate([rubies(:row(Row { knots, taper: :even }), 4, 2.5)], ["A,ruby,4,99", "B,ruby,2.5,99"])
  expect reading(plan) == "2.5 2.5 2.5 2.5" and sheet_text.problems(plan, 0).is_empty()
}

test "a row that reaches its turn keeps its size, though a larger would have a stone just there" {
  knots = [corner(0.5, 2.5), corner(6.0, 7.0), corner(0.5, 6.0)]
  expect reading(from_example_stock(one_row(knots, :even, "diamond", 4, 1.5))) == "2.5 2.5"
}

test "a taper's only stone is followed by all that fit, if it steps down for want of room" {
  knots = [corner(18.0, 4.5), corner(19.0, 2.5), corner(16.5, 6.0)]
  plan = from_example_stock(one_row(knots, :tail, "diamond", 4, 1.2))
  expect reading(plan) == "1.5 2.5 1.2" and sheet_text.problems(plan, 0).is_empty()
}

test "a row that's bare on its stem and on its arm says both, and a wide space is another row's" {
  tapering = Row { knots: [corner(0.0, 16.0), corner(0.0, 0.0), corner(10.0, -15.0)], taper: :tail }
  even = Row { knots: [corner(12.0, 14.0), corner(11.0, 11.0), corner(9.0, 15.0)], taper: :even }
  parts = [rubies(:row(tapering), 4, 1), Part { ..rubies(:row(even), 2, 2), kind: "diamond" }]
  plan = on_plate(parts, ["A,ruby,4,1", "B,ruby,1,200", "D,diamond,2,80"])
  expect plan.layout.stones.size == 26
  expect sheet_text.warnings(Design { parts }, plan) == [
    "Part 1, ruby row: smaller stones leave part of a stem bare",
    "Part 1, ruby row: smaller stones leave part of the row bare",
    "Part 2, diamond row: a wide space leaves part of the row bare",
  ]
}

test "a wide space in a row of one size gets a warning, which stays when pavé is added" {
  knots = [corner(10.0, 2.0), corner(6.0, 2.0), corner(10.0, 5.0)]
  row = Part { ..rubies(:row(Row { knots, taper: :even }), 2, 2), kind: "diamond" }
  warning = "Part 1, diamond row: a wide space leaves part of the row bare"
  alone = from_example_stock(one_row(knots, :even, "diamond", 2, 2))
  expect alone.layout.stones.map(stone => stone.center)
    == knots.flat_map(knot => [knot.at, knot.at.mirrored()])
  expect sheet_text.warnings(Design { parts: [row] }, alone) == [warning]

  parts = [row, Part { ..row, form: :pave }]
  paved = on_plate(parts, ["D,diamond,2,999"])
  expect paved.layout.stones.size == 329
    and sheet_text.warnings(Design { parts }, paved) == [warning]
}

// Positions all along a row, except on its stems.
fn off_stems(knots: [Knot]) -> List<Vector> {
  stretches.of(knots).filter(stretch => not stretch.is_stem).flat_map(arm => all_along(arm.path))
}

test "in any taper, room that short packets leave for another stone has a warning" (seed: u64) {
  var rng = random.new(seed)
  knots = if rng.below(4) == 0 { any_slim_curve(edit rng) } else { any_wide_curve(edit rng) }
  row = Row { knots, taper: if rng.below(2) == 0 { :tail } else { :ends } }
  var parts: List<Part> = [rubies(:row(row), 4, 1)]
  if rng.below(3) == 0 {
    parts.push(Part { ..rubies(:main_stone(any_wide_curve(edit rng)[0].at), 2, 2), kind: "opal" })
  }

  packets = ["A,ruby,4", "B,ruby,3", "C,ruby,2", "D,ruby,1.5"]
  others = ["E,ruby,1,{[999, 999, 1 + rng.below(40)][rng.below(3)]}", "O,opal,2,2"]
  few = packets.map(packet => "{packet},{[999, 1 + rng.below(9), 1][rng.below(3)]}") + others
  plenty = packets.map(packet => "{packet},999") + ["E,ruby,1,999", "O,opal,2,2"]
  short = on_plate(parts, few)
  whole = on_plate(parts, plenty)
  expect not sheet_text.problems(whole, 0).has(bare_row)

  least = settings_of(short, 0).map(setting => setting.1).min() else return
  (positions, problems) = (off_stems(knots), sheet_text.problems(short, 0))
  if problems.has(bare_row) {
    expect may_have_room(short.layout, positions, F64(least))
  } else if short.gaps.all(gap => gap.part != 0) {
    room = with_room(short.layout, positions, F64(least), clear_margin)
    expect with_room(whole.layout, room, F64(least), 198.0) == room
  }
}
