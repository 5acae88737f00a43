import math { pi }
import ./ruler { winds_around }
import ./samples { at, corner, smooth, square }

fn heart() -> Outline {
  Outline.through([corner(0.0, -6.0), smooth(7.0, -11.0), smooth(13.0, -3.0), corner(0.0, 14.0)])
}

test "ends that are off the center line are joined straight across" {
  expect square(20.0).area() == 400_000_000
  expect square(20.0).bounds() == Bounds { half_width: 10_000, top: -10_000, bottom: 10_000 }
}

test "a circle has a circle's area, whichever way it's drawn" {
  way = each(1.0, -1.0)
  circle = Outline.through([smooth(0.0, -10.0 * way), smooth(10.0, 0.0), smooth(0.0, 10.0 * way)])
  expect (F64(circle.area()) / 1e6 - pi * 100.0).abs() < 0.1
}

test "there's room up to exactly the reach from the edge, and none outside" {
  expect square(20.0).has_room(at(9.0, 0.0), 1000) and not square(20.0).has_room(at(9.0, 0.0), 1001)
  expect not square(20.0).has_room(at(30.0, 0.0), 1000)
  expect not Outline.through([]).has_room(at(0.0, 0.0), 0)
}

test "inside and outside agree with the winding angle, even level with a corner" {
  outline = heart()
  for x in -15..=15 {
    for y in -15..=15 {
      point = at(F64(x), F64(y))
      if outline.edges.all(edge => edge.is_clear_of(point, 1)) {
        expect outline.surrounds(point) == winds_around(outline, point.vector())
      }
    }
  }
}

test "an outline that couldn't be cut from a plate is refused" {
  expect Outline.through([corner(5.0, 0.0)]) fails Flaw.no_area
  expect Outline.through([corner(0.0, 0.0), corner(0.0, 9.0)]) fails Flaw.no_area
  expect Outline.through([corner(5.0, 0.0), corner(9.0, 0.0)]) fails Flaw.no_area
  expect Outline.through([
    corner(5.0, 0.0),
    corner(0.0, 5.0),
    corner(5.0, 9.0),
  ]) fails Flaw.meets_itself
  expect Outline.through([
    corner(2.0, 0.0),
    corner(9.0, 9.0),
    corner(9.0, 0.0),
    corner(2.0, 9.0),
  ]) fails Flaw.meets_itself
  expect Outline.through([
    smooth(0.0, -99.0),
    smooth(99.0, -90.0),
    smooth(0.0, 99.0),
  ]) fails Flaw.off_worksheet
}
