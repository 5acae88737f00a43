import ./desk { Desk, backspace, down, escape, left, right, up }
import ./samples { corner, smooth }

// Moves the cursor by this many half millimeters.
fn by(across: Int, downward: Int) -> Text {
  (if across < 0 { left } else { right }).repeat(across.abs())
    + (if downward < 0 { up } else { down }).repeat(downward.abs())
}

test "an outline is drawn point by point, and ends at the cursor" {
  var desk = Desk.blank()
  expect desk.press("").contains("Press o to draw")
  _ = desk.press("o{by(0, -20)} v{by(9, 9)} {backspace}{by(7, 11)} {by(-16, 20)}\r")
  expect desk.app.design.outline == [corner(0.0, -10.0), smooth(8.0, 0.0), smooth(0.0, 10.0)]
  expect desk.app.mode == :choosing and desk.app.plan.layout.outline.is_drawn()
}

test "an outline with a flaw is refused, and the drawing can go on or be canceled" {
  var desk = Desk.example()
  expect desk.press("o {by(0, 9)}\r").contains("has to enclose some metal")
    and desk.app.mode is :drawing(_)
  _ = desk.press(escape)
  expect desk.app.mode == :choosing and desk.app.design == Desk.example().app.design
}

test "O goes round the ready-made outlines" {
  var desk = Desk.blank()
  for shape in Shape.all[..] + [Shape.drop] {
    expect desk.press("O").contains(shape.name) and desk.app.design.outline == shape.knots()
  }
}

test "changes are undone and redone in order, and a new change ends the redoing" {
  var desk = Desk.blank()
  _ = desk.press("OOOuuU")
  expect desk.app.design.outline == Shape.heart.knots()
  expect desk.press("uuu").contains("nothing to undo") and desk.app.design == Design {}
  expect desk.press("OU").contains("nothing to redo")
}
