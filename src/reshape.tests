import random
import ./arrange { arrange }
import ./desk { Desk, down, escape, left, right, up }
import ./samples { at, corner, rubies, smooth, square_knots, stock_of, stone_at }

fn selected_knots(desk: Desk) -> List<Knot> { desk.app.design.knots(desk.app.selected) }

test "a main stone takes its halo along, and the whole move is undone at once" {
  var desk = Desk.blank()
  _ = desk.press("OOOm{right}c\t\t")
  before = copy desk.app.design
  _ = desk.press("g{down}{down}\r")
  expect [0, 1].all(index => desk.app.design.knots(:part(index))[0].at == at(0.0, 1.0))
  expect desk.app.plan.layout.stones[0].center == at(0.0, 1.0) and desk.app.plan.gaps.is_empty()
  _ = desk.press("u")
  expect desk.app.design == before
}

test "Esc puts a point back, with its stones" {
  var desk = Desk.example()
  _ = desk.press("\tg{up}{right}{escape}")
  expect desk.app.design == Desk.example().app.design and desk.app.cursor == at(0.0, 6.0)
  expect desk.app.plan.layout == Desk.example().app.plan.layout
}

test "a point of the outline stops before it would pinch the pendant in two" {
  var desk = Desk.example()
  expect desk.press("ng..{left.repeat(5)}").contains("can't touch itself")
  expect desk.app.cursor.x > 0 and selected_knots(desk)[1].at == desk.app.cursor
}

test "points are inserted, made corners and deleted" {
  var desk = Desk.blank()
  _ = desk.press("OOO..r{right}{right}\r{left}{down}iv{right}{right}{up}i")
  expect selected_knots(desk)
    == [smooth(0.0, 0.0), corner(2.0, 2.0), smooth(4.0, 0.0), smooth(6.0, 0.0)]
  _ = desk.press("ndnd")
  expect selected_knots(desk) == [smooth(4.0, 0.0), smooth(6.0, 0.0)]
  expect desk.press("d").contains("needs two points")
}

test "a border has no points" {
  var desk = Desk.blank()
  expect desk.press("Ob{each("n", "g")}").contains("no points")
  expect desk.press(each("i", "d", "v")).contains("Select the outline or a row")
}

fn centers(desk: Desk) -> List<Point> {
  List.filled_by(desk.app.design.parts.size, index => desk.app.design.knots(:part(index))[0].at)
}

test "a main stone that's added on top of another doesn't take that one's halo away" {
  var desk = Desk.blank()
  _ = desk.press("OOOmcmg{down.repeat(20)}\r")
  expect centers(desk) == [at(0.0, 0.0), at(0.0, 0.0), at(0.0, 10.0)]
}

test "a main stone takes along a halo that wasn't put on its very center" {
  var desk = Desk.blank()
  _ = desk.press("OOOc{down}mg{down.repeat(10)}\r")
  expect centers(desk) == [at(0.0, 5.5), at(0.0, 5.5)]
}

test "a main stone that has no room keeps its halo, and can be brought back with it" {
  var desk = Desk.blank()
  _ = desk.press("OOOmc\t\tg{right.repeat(24)}\rg{left.repeat(24)}\r")
  expect centers(desk) == [at(0.0, 0.0), at(0.0, 0.0)] and desk.app.plan.gaps.is_empty()
}

test "moving any main stone moves the halos around it and nothing else, even if it's missing" (
  seed: u64,
) {
  var rng = random.new(seed)
  parts = List.filled_by(5, index => {
    center = at(F64(3 * rng.below(2)), F64(rng.below(4)))
    if index == 2 or rng.below(2) == 0 {
      rubies(:main_stone(center), 3, 3)
    } else {
      rubies(:cluster(Cluster { center, rings: 1 }), 1, 1)
    }
  })

  design = Design { outline: square_knots(30.0), parts }
  stones = arrange(design, stock_of(["M,ruby,3,99", "S,ruby,1,999"])).layout
  var desk = Desk.new(design, stock_of(["M,ruby,3,{rng.below(6)}", "S,ruby,1,999"]))
  before = centers(desk)
  desk.app.select_next(3)
  desk.app.grab()
  desk.app.move_cursor(0, 16)

  after = centers(desk)
  for index, part in parts {
    if index == 2 { continue }
    under = stone_at(stones, before[index]).map(stone => stone.part)
    is_on_main_stone = under is some(owner) and parts[owner].form is :main_stone(_)

    // A main stone that has no room still has a halo that's centered on it, if no other has.
    is_halo = part.form is :cluster(_)
      and if is_on_main_stone {
        under == 2
      } else {
        before[index] == before[2] and not parts[..2].has(parts[2])
      }

    expect after[index] == if is_halo { after[2] } else { before[index] }
  }
}
