import random
import ./desk { Desk, back_tab, backspace, delete, down, escape, example_stock, left, right, up }
import ./quote { Quote }
import ./samples { at, corner, smooth, stock_of, stone_at }
import ./sketches { any_priced_job }

// Moves the cursor by this many half millimeters.
fn by(across: Int, downward: Int) -> Text {
  (if across < 0 { left } else { right }).repeat(across.abs())
    + (if downward < 0 { up } else { down }).repeat(downward.abs())
}

test "an outline is drawn point by point, and ends at the cursor" {
  var desk = Desk.blank()
  expect desk.press("").contains("Press o to draw")
  _ = desk.press("o{by(0, -20)} v{by(9, 9)} {backspace}{by(7, 11)} {by(-16, 20)}\r")
  expect desk.app.design.outline == [corner(0.0, -10.0), smooth(8.0, 0.0), smooth(0.0, 10.0)]
  expect desk.app.mode == :choosing and desk.app.plan.layout.outline.is_drawn()
}

test "an outline with a flaw is refused, and the drawing can go on or be canceled" {
  var desk = Desk.example()
  expect desk.press("o {by(0, 9)}\r").contains("has to enclose some metal")
    and desk.app.mode is :drawing(_)
  _ = desk.press(escape)
  expect desk.app.mode == :choosing and desk.app.design == Desk.example().app.design
}

test "O goes round the ready-made outlines" {
  var desk = Desk.blank()
  for shape in Shape.all[..] + [Shape.drop] {
    expect desk.press("O").contains(shape.name) and desk.app.design.outline == shape.knots()
  }
}

test "changes are undone and redone in order, and a new change ends the redoing" {
  var desk = Desk.blank()
  _ = desk.press("OOOuuU")
  expect desk.app.design.outline == Shape.heart.knots()
  expect desk.press("uuu").contains("nothing to undo") and desk.app.design == Design {}
  expect desk.press("OU").contains("nothing to redo")
}

fn Desk.with_oval() -> Desk {
  var desk = Desk.blank()
  _ = desk.press("OOO")
  desk
}

fn Desk.last_part(self) -> (Text, Mm, Mm) {
  part = @app.design.parts.last() else panic("there are no parts")
  (part.kind, part.largest, part.smallest)
}

test "stones need an outline, and a stock" {
  var desk = Desk.blank(), empty = Desk.new(Design {}, stock_of([]))
  key = each("m", "r", "c", "b", "f")
  expect desk.press(key).contains("Draw the outline first") and desk.app.design.parts.is_empty()
  expect empty.press(if key == "r" { "Or{down}\r" } else { "O{key}" })
    .contains("no stones in stock")
}

test "a main stone starts as the largest that's left, counting its twin" {
  var desk = Desk.with_oval()
  _ = desk.press("{by(14, 0)}m")
  expect desk.last_part() == ("ruby", 6, 6)
  _ = desk.press("{by(-14, -18)}m")
  expect desk.last_part() == ("emerald", 7, 7) and desk.app.plan.layout.stones.size == 3
  expect desk.press("+").contains("no larger size")
  _ = desk.press("k-")
  expect desk.last_part() == ("sapphire", 2, 2)
}

test "a main stone's size keys reach an empty packet, and a row's skip it" {
  stock = Stock.from_csv(example_stock.replace("emerald,7.00,1", "emerald,7.00,0"))
  var desk = Desk.new(Desk.example().app.design, stock)
  _ = desk.press("\t{each("-", "[")}")
  expect desk.app.design.parts[0].largest == 2.5
  _ = desk.press(each("+", "]"))
  expect desk.app.design == Desk.example().app.design

  _ = desk.press("\t\t\tk+")
  expect desk.press("+").contains("no larger size")
  expect desk.app.design.parts[3].kind == "emerald" and desk.app.design.parts[3].largest == 2.5
}

test "only a main stone's kind reaches an empty packet, and a new one starts from stock" {
  stock = stock_of(["A,ruby,2,99", "B,opal,6,0", "C,onyx,2,9", "D,onyx,5,0"])
  var desk = Desk.new(Design { outline: Shape.oval.knots() }, stock)
  for step in [("m", "ruby", 2), ("k", "opal", 6), ("k", "onyx", 5), ("bk", "onyx", 2)] {
    _ = desk.press(step.0)
    expect desk.last_part().0 == step.1 and desk.last_part().1 == Mm(step.2)
  }
}

test "a row is drawn from the cursor, and its kind, sizes and taper can be changed" {
  var desk = Desk.with_oval()
  expect desk.press("r\r").contains("needs two points")
  expect desk.press("{by(16, -8)}\r").contains("set: 9×2.00")
    and desk.last_part() == ("diamond", 2, 1)
  expect desk.press("k++]t").contains("tapers to both ends")
    and desk.last_part() == ("ruby", 3, 1.5)
  expect stone_at(desk.app.plan.layout, at(0.0, 0.0))?.radius == 1500
  expect stone_at(desk.app.plan.layout, at(-8.0, -4.0))?.radius == 750
  _ = desk.press("-----")
  expect desk.last_part() == ("ruby", 1.25, 1.25)
}

test "a digit sets a cluster's rings, and a part that's removed gives its stones back" {
  var desk = Desk.with_oval()
  expect desk.press("c2").contains("19 stones") and desk.press("t").contains("Only a row")
  expect desk.press("x").contains("0 stones") and desk.app.selected == :outline
}

test "a wider margin arranges the stones again, and says what no longer fits" {
  var desk = Desk.with_oval()
  expect desk.press("m{by(0, 14)}m").contains("2 stones")
  expect desk.press(">>>>>>").contains("2 stones") and desk.app.design.margin == 0.5
  expect desk.press(">").contains("1 left out, too near another")
  expect desk.press("<".repeat(11)).contains("The margin is from")
    and desk.app.design.margin == 0.05
}

test "the alloy and the plate's thickness can be changed" {
  var desk = Desk.with_oval()
  screen = desk.press("a))(")
  expect screen.contains("22K gold") and screen.contains("plate 1.30 mm")
}

test "= does what + does, and Delete what x does" {
  var larger = Desk.example(), fewer = Desk.example()
  expect larger.press("\t\t{each("=", "+")}").contains("216 stones, 4.5800 ct")
  expect larger.app.design.parts[1].largest == 2
  expect fewer.press("{back_tab}{each(delete, "x")}").contains("91 stones")
}

test "a key that can't be carried out says why, and changes nothing" {
  (keys, notice) = each(
    ("x", "Select a part with Tab first."),
    ("\t3", "Only a cluster has rings."),
    ("ni", "There's a point here already."),
  )
  var desk = Desk.example()
  expect desk.press(keys).contains(notice) and desk.app.design == Desk.example().app.design
}

test "the plate stops at its thinnest" {
  var desk = Desk.example()
  screen = desk.press("(".repeat(10))
  expect screen.contains("plate 0.30 mm")
    and screen.contains("The plate is from 0.3 to 10 mm thick.")
}

// Every key but q and p, with the arrows in runs, so that the cursor gets somewhere.
fn any_key(choice: u8) -> Text {
  letters = "oOmrcbfxk+-[]t123><)(auUngidv .zZs$?\t\r\r\x1b\x7f"
  if choice < 64 {
    return [up, down, left, right][choice % 4].repeat(1 + choice / 4)
  }

  "{Char(letters[choice % letters.size])}"
}

type Choices = List<u8> where it.size <= 40

test "after any keys the stones are those of the design, and undo leads back to the start" (
  choices: Choices,
) {
  stock = stock_of(["A,ruby,4,3", "B,ruby,3,31", "C,ruby,2,20", "D,opal,2.5,9"])
  start = Design { outline: Shape.heart.knots() }
  var desk = Desk.new(start, stock)
  for choice in choices { _ = desk.press(any_key(choice)) }
  expect desk.app.plan.layout == arrange(desk.app.design, stock).layout

  _ = desk.press(escape)
  _ = desk.press("u".repeat(choices.size))
  expect desk.app.design == start
}

// Generated choices are mostly small, and so mostly arrows. A seed reaches the other keys as well.
test "after each key in any job, the screen has the totals of the design as it is" (seed: u64) {
  set_time_limit(120s)
  (start, stock, rates) = any_priced_job(seed)
  var desk = Desk.new(start, stock, rates), rng = random.new(seed)
  for _ in 0..12 {
    // A ready-made outline is so much larger that paving it would be slow.
    screen = desk.press(any_key(u8(rng.below(256))).replace("O", "\t"))
    if desk.app.mode is :reading(_) { continue }

    (design, fresh) = (desk.app.design, arrange(desk.app.design, stock))
    grams = gold.estimate(fresh.layout, design.plate).net.to_fixed(3)
    expect screen.contains("│ {fresh.layout.stones.size} stone")
      and screen.contains("gold, {grams} g")
    expect screen.contains(
      "total {quote_text.amount_text(Quote.of(design, fresh, rates).totals?.total)} "
    )
    expect design.parts.all(
      part => part.form is not :main_stone(_) or part.smallest == part.largest
    )
  }

  _ = desk.press(escape)
  _ = desk.press("u".repeat(12))
  expect desk.app.design == start
}
