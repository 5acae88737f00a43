import ./design { Design, Row }
import ./samples { corner, rubies, square_knots, stock_of }
import ./stock { Mm }
import ./shapes { Shape }
import ./desk { Desk, back_tab, down, escape, left, page_down, right, up }

test "the screen shows the parts and the totals" {
  var desk = Desk.example()
  screen = desk.press("")
  expect screen.contains("4 ruby row") and screen.contains("pendant 26.40 by 40.00 mm")
  expect screen.contains("216 stones, 4.5210 ct") and screen.contains("18K gold, 8.285 g")
}

test "the cursor moves by the chosen step, and stops at the center line" {
  var desk = Desk.example()
  expect desk.press("{right}{down}.{right}.{up}").contains("cursor 0.60, -1.50")
  expect desk.press(left).contains("cursor 0.00, -1.50")
}

test "Tab goes round the parts, and shows the settings and stones of each" {
  var desk = Desk.example()
  screen = desk.press("\t\t")
  expect screen.contains("largest 1.75 mm") and screen.contains("set: 14×1.75")
  expect screen.contains("cursor 0.00, 6.00")
  _ = desk.press(back_tab.repeat(3))
  expect desk.app.selected == :part(5)
}

test "the screen can be drawn at any size and zoom" {
  var desk = Desk.example()
  desk.session.resize(each((0, 0), (1, 1), (36, 4), (200, 60)))
  _ = desk.press(each("", "\tzzzzzz"))
  expect not desk.session.has_quit()
}

test "the stock shows what's used and left, and scrolls" {
  var desk = Desk.example()
  expect desk.press("s").contains("D-150   1.50 mm diamond    200    54   146")
  expect desk.press(down.repeat(9)).contains("S-500") and desk.app.cursor.y == 0
  expect not desk.press(escape).contains("S-500")
}

test "the list of keys fits a small terminal, and keys do nothing behind it" {
  var desk = Desk.example()
  screen = desk.press("?m")
  expect screen.contains("You work on the right half")
    and screen.contains("p    print      q  quit")
  expect desk.app.design == Desk.example().app.design
}

// Draws a T as far as the foot of its stem, and returns the lines of the screen that only show
// that.
fn stem_as_drawn(start: Str, mark_joint: Str) -> List<Text> {
  var desk = Desk.new(Design { outline: Shape.oval.knots() }, stock_of(["R,ruby,2,99"]))
  screen = desk.press("{right.repeat(20)}{start}{left.repeat(20)}{mark_joint}{down.repeat(32)}")
  screen.lines()[13..17].map(line => "{line}")
}

test "a stem is shown straight as it's drawn, even from a smooth point, but an outline is curved" {
  expect stem_as_drawn("r", " ") == stem_as_drawn("r", "v")
  expect stem_as_drawn("o ", " ") != stem_as_drawn("o ", "v")
}

// A long taper that's selected, with one pair in each of this many sizes. It runs off the plate and
// crosses itself, so it has other warnings too.
fn short_of_sizes(count: Int) -> Desk {
  knots = [
    (6.0, -100.0),
    (6.0, 90.0),
    (30.0, 90.0),
    (30.0, -90.0),
    (60.0, -90.0),
    (60.0, 80.0),
    (20.0, 80.0),
  ].map(((x, y)) => corner(x, y))
  row = rubies(:row(Row { knots, taper: :tail }), 5, 1)
  packets = List.filled_by(count, index => "R{index},ruby,{Mm.units(100 + 400 * index / count)},2")
  var desk = Desk.new(
    Design { outline: square_knots(196.0), parts: [row] },
    stock_of(packets.map(line => line[..])),
  )
  _ = desk.press("\t")
  desk
}

// The words to the right of the drawing, as one line.
fn sidebar_words(screen: Str) -> Text {
  screen.replace("┃", "")
    .lines()
    .filter_map(line => line.cut_text("│").1)
    .flat_map(rest => rest.words().list())
    .join(" ")
}

test "all of the selected part's warnings can be read at 80 by 24, even with dozens of sizes" {
  count = each(1..=36)
  var desk = short_of_sizes(count)
  (words, problems) = (sidebar_words(desk.press("")), sheet.problems(desk.app.plan.value, 0))
  expect problems.size >= 3 and problems.all(problem => words.contains(problem))
  expect words.contains("1 ruby row") and words.contains("largest 5.00 mm")
  if count <= 20 {
    expect words.ends_with("{desk.app.plan.layout.stones.size} stones")
  }
}

test "a warning that's too long for the whole screen can be scrolled to its end" {
  var desk = short_of_sizes(90)
  problems = sheet.problems(desk.app.plan.value, 0)
  at_first = sidebar_words(desk.press(""))
  expect not problems.all(problem => at_first.contains(problem))
  words = sidebar_words(desk.press(page_down))
  expect problems.all(problem => words.contains(problem))
}

test "a warning of a few sizes leaves the drawing its room" {
  row = rubies(:row(Row { knots: [corner(8.0, -15.0), corner(8.0, 15.0)], taper: :tail }), 3, 2)
  design = Design { outline: square_knots(40.0), parts: [row] }
  var desk = Desk.new(design, stock_of(["A,ruby,3,2", "B,ruby,2,4"]))
  screen = desk.press("\t")
  expect sidebar_words(screen).contains("20 left out, short of stock (2 of 3.00 mm, 18 of 2.00 mm)")
  expect screen.lines()[0].cut_text("│").0.char_count() == 46
}
