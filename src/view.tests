import ./design { Design }
import ./samples { stock_of }
import ./shapes { Shape }
import ./desk { Desk, back_tab, down, escape, left, right, up }

test "the screen shows the parts and the totals" {
  var desk = Desk.example()
  screen = desk.press("")
  expect screen.contains("4 ruby row") and screen.contains("pendant 26.40 by 40.00 mm")
  expect screen.contains("216 stones, 4.5210 ct") and screen.contains("18K gold, 8.285 g")
}

test "the cursor moves by the chosen step, and stops at the center line" {
  var desk = Desk.example()
  expect desk.press("{right}{down}.{right}.{up}").contains("cursor 0.60, -1.50")
  expect desk.press(left).contains("cursor 0.00, -1.50")
}

test "Tab goes round the parts, and shows the settings and stones of each" {
  var desk = Desk.example()
  screen = desk.press("\t\t")
  expect screen.contains("largest 1.75 mm") and screen.contains("set: 14×1.75")
  expect screen.contains("cursor 0.00, 6.00")
  _ = desk.press(back_tab.repeat(3))
  expect desk.app.selected == :part(5)
}

test "the screen can be drawn at any size and zoom" {
  var desk = Desk.example()
  desk.session.resize(each((0, 0), (1, 1), (36, 4), (200, 60)))
  _ = desk.press(each("", "\tzzzzzz"))
  expect not desk.session.has_quit()
}

test "the stock shows what's used and left, and scrolls" {
  var desk = Desk.example()
  expect desk.press("s").contains("D-150   1.50 mm diamond    200    54   146")
  expect desk.press(down.repeat(9)).contains("S-500") and desk.app.cursor.y == 0
  expect not desk.press(escape).contains("S-500")
}

test "the list of keys fits a small terminal, and keys do nothing behind it" {
  var desk = Desk.example()
  screen = desk.press("?m")
  expect screen.contains("You work on the right half")
    and screen.contains("p    print      q  quit")
  expect desk.app.design == Desk.example().app.design
}

// Draws a T as far as the foot of its stem, and returns the lines of the screen that only show
// that.
fn stem_as_drawn(start: Str, mark_joint: Str) -> List<Text> {
  var desk = Desk.new(Design { outline: Shape.oval.knots() }, stock_of(["R,ruby,2,99"]))
  screen = desk.press("{right.repeat(20)}{start}{left.repeat(20)}{mark_joint}{down.repeat(32)}")
  screen.lines()[13..17].map(line => "{line}")
}

test "a stem is shown straight as it's drawn, even from a smooth point, but an outline is curved" {
  expect stem_as_drawn("r", " ") == stem_as_drawn("r", "v")
  expect stem_as_drawn("o ", " ") != stem_as_drawn("o ", "v")
}
