import ./curve
import ./design { Part, Row, Taper }
import ./geometry { Point }
import ./plan { Plan }
import ./rows
import ./samples { at, on_plate, rubies, settings_of }

// A coarse grid, so that rows often touch the center line, cross themselves or meet a stone.
data Cell { across: Across, down: Down }
type Across = Int where 0 <= it <= 3
type Down = Int where -3 <= it <= 3
type Few = Int where 1 <= it <= 12

fn Cell.point(self) -> Point { at(F64(@across) * 6.0, F64(@down) * 6.0) }

// A place in a row, how many half stones it is from the row's largest point, and the radius of its
// stone with full packets and with short ones.
data Outcome { center: Point, distance: Int, wanted: Int, given: Int? }

// Its radius once the missing stones are bought.
fn Outcome.finished(self, short: Plan) -> Int {
  short.layout.place_at(@center)?.radius else panic("it has room")
}

// Whether it stepped down from this radius, or is waiting for it.
fn Outcome.lacks(self, radius: Int) -> Bool {
  if @given is some(had) { had < radius <= @wanted } else { radius == @wanted }
}

fn radius_at(plan: Plan, center: Point) -> Int? {
  settings_of(plan, 0).first_where(setting => setting.0 == center)?.1
}

test "in any tapering row, short packets serve the places nearest its largest point" (
  cells: [Cell; 3],
  is_tail: Bool,
  obstacle: Cell?,
  counts: [Few; 5],
) {
  knots = cells.map(cell => curve.Knot { at: cell.point(), is_corner: true })
  taper: Taper = if is_tail { :tail } else { :ends }
  var parts: List<Part> = [rubies(:row(Row { knots, taper }), 3, 1.5)]
  if obstacle is some(cell) {
    parts.push(Part { ..rubies(:main_stone(cell.point()), 1, 1), kind: "opal" })
  }

  packets = ["A,ruby,3", "B,ruby,2.5", "C,ruby,2", "D,ruby,2", "E,ruby,1.5"]
  plenty = packets.map(packet => "{packet},999") + ["O,opal,1,2"]
  few = List.filled_by(5, index => "{packets[index]},{counts[index]}") + ["O,opal,1,2"]
  whole = on_plate(parts, plenty)
  short = on_plate(parts, few)

  // The stones that are set are in the same places, and numbered in the same order.
  filled = settings_of(short, 0).map(setting => setting.0)
  expect filled
    == settings_of(whole, 0).map(setting => setting.0).filter(center => filled.has(center))

  strung = stringing.seats(knots, [3, 2.5, 2, 1.5], taper, 0.2)
  last = strung.size - 1
  twice_strung = match cells.map(cell => cell.across)[..] {
    _ if is_tail => 0
    [0, 0, 0] => last
    [0, _, _] => 0
    [_, _, 0] => 2 * last
    _ if cells[0] == cells[2] => last + 1  // A closed row runs on to its first stone.
    else => last
  }

  // Stones that are added on one side don't move the largest point off its place.
  room = on_plate(copy parts[1..], plenty).layout
  seats = rows.seats_with_turns_and_infill(room, parts.size, Row { knots, taper }, [3, 2.5, 2, 1.5])
  var kept = List<Int>()
  for index, seat in seats {
    if strung.get(kept.size)?.center == seat.center { kept.push(index) }
  }

  twice_largest = kept[twice_strung / 2] + kept[min((twice_strung + 1) / 2, last)]
  centers = seats.filter_map(seat => Point.near(seat.center))
  var outcomes = List<Outcome>()
  for index, center in centers {
    // Where a row doubles back onto the very same spot, there's no telling whose stone it is.
    if centers.count(other => other == center) > 1 { continue }
    wanted = radius_at(whole, center) else continue
    distance = (2 * index - twice_largest).abs()
    outcomes.push(Outcome { center, distance, wanted, given: radius_at(short, center) })
  }

  outcomes.sort_by(outcome => outcome.distance)
  is_waiting = not short.layout.waiting.is_empty()
  for rank, near in outcomes {
    had = near.finished(short)
    expect had <= near.wanted and (had == near.wanted or not is_waiting)

    // A size that this place did without, or is waiting for, has no pair left.
    for index, packet in short.layout.stock.packets[..5] {
      if near.lacks(5 * packet.diameter.units) { expect short.layout.unused(index) < 2 }
    }

    // Nor did it go further out. Beyond a place that's waiting, an odd stone may still go on the
    // center line.
    for far in outcomes[rank + 1..] {
      is_odd_stone = near.given is none and near.center.x != 0 and far.center.x == 0
      if far.given is some(radius) and not is_odd_stone { expect not near.lacks(radius) }

      // So the finished taper doesn't grow again.
      expect not (had < far.finished(short) <= near.wanted)
    }
  }

  // A row of pairs only waits if, for some size, it has more places of that size or less than there
  // are pairs to step down to.
  radii = settings_of(whole, 0).filter(setting => setting.0.x >= 0)
  if radii.all(setting => setting.0.x > 0) {
    expect is_waiting == radii.any(((_, limit)) => {
      held = short.layout.stock.packets[..5].filter(packet => 5 * packet.diameter.units <= limit)
      radii.count(setting => setting.1 <= limit) > held.sum(packet => packet.count / 2)
    })
  }
}
