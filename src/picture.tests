import ./samples { at, on_plate, rubies }

fn text_of(picture: Picture) -> Text {
  var frame = Frame.new((picture.columns, picture.rows))
  picture.paint(edit frame)
  frame.text().trim_end()
}

test "a line is drawn in dots, and cut off at the picture's edge" {
  var picture = Picture.new(3, 1, vec2(0.0, 0.0), 1000.0)
  picture.line(at(-50.0, 0.0).vector(), at(1.0, 0.0).vector(), Style {})
  expect text_of(picture) == "⠤⠤⠄"
}

test "a stone that's smaller than a dot still shows" {
  var picture = Picture.new(1, 1, vec2(0.0, 0.0), 1000.0)
  picture.disc(vec2(0.0, 0.0), 250.0, Style {})
  expect text_of(picture) == "⠠"
}

test "a number is written only on a stone that has room for it" {
  parts = [rubies(:main_stone(at(0.0, 0.0)), 1, 1), rubies(:main_stone(at(9.0, 0.0)), 6, 6)]
  var frame = Frame.new((21, 1))
  Picture.new(21, 1, vec2(0.0, 0.0), 500.0)
    .paint_numbers(edit frame, on_plate(parts, ["S,ruby,1,1", "L,ruby,6,2"]).layout)
  expect frame.text().trim_end() == " 3                 2"
}
