import ./arrange { arrange }
import ./design { Part }
import ./samples { at, rubies, square_knots, stock_of }
import ./sketches { any_job }

// The plate is 14 by 14 mm, so that pavé soon fills it.
fn gems_of(parts: List<Part>, packets: [Text]) -> List<Gem> {
  design = Design { outline: square_knots(14.0), parts }
  gems(design, arrange(design, stock_of(packets)))
}

test "a missing pair counts under the first packet of its kind and size, even an empty one" {
  pair = rubies(:main_stone(at(3.0, 0.0)), 2, 2)
  found = gems_of([pair], ["A,opal,2,9", "B,ruby,3,9", "C,ruby,2,0", "D,ruby,2,1"])
  expect found.map(gem => gem.place.center) == [at(3.0, 0.0), at(-3.0, 0.0)]
  expect found.all(gem => gem.source == :packet(2) and gem.is_main and gem.is_to_buy)
}

test "a stone that doesn't fit isn't in the piece, whether or not it's listed" {
  parts =
    [at(0.0, 0.0), at(0.0, 1.0), at(6.5, 0.0)].map(center => rubies(:main_stone(center), 2, 2))
  expect gems_of(copy parts, ["A,ruby,2,9"]).map(gem => gem.source) == [:packet(0)]
  expect gems_of(copy parts, []).map(gem => gem.source) == [:unlisted("ruby", 2)]
}

test "only the last pavé's missing stones are to buy, even if another part was added after it" {
  opals = Part { form: :pave, kind: "opal", largest: 3, smallest: 3 }
  found =
    gems_of([rubies(:pave, 2, 2), opals, rubies(:border, 1, 1)], ["A,ruby,2,2", "B,ruby,1,99"])
  expect found.count(gem => gem.source == :packet(0)) == 2
  expect found.filter(gem => gem.is_to_buy).map(gem => gem.source).first() == :unlisted("opal", 3)
}

test "in any job, the finished piece can be made, so no room is paid for twice" (seed: u64) {
  (design, stock) = any_job(seed)
  plan = arrange(design, stock)
  found = gems(design, plan)
  for index, gem in found {
    expect found[..index].all(other => layout.keep_margin(gem.place, other.place, design.margin))
    expect plan.layout.outline.has_room(
      gem.place.center,
      gem.place.radius + 10 * design.margin.units,
    )
    expect found.has(Gem { ..gem, place: gem.place.mirrored() })
    expect radius(gem.source.kind_and_size(stock).1) == gem.place.radius
  }
}

test "in any job, the piece has the stones that are set, the kept places and the last pavé's" (
  seed: u64,
) {
  (design, stock) = any_job(seed)
  plan = arrange(design, stock)
  places = gems(design, plan).map(gem => gem.place)
  expect plan.layout.places().all(place => places.has(place))

  var pave = 0
  for index, part in design.parts {
    if part.form == :pave { pave = plan.missing(index, :out_of_stock) }
  }

  expect places.size == plan.layout.places().size + pave
}
