import ./arrange { arrange }
import ./design { Design }
import ./samples { at, rubies, square_knots }
import ./stock { Stock }

// A pair of 2 mm, one of 4 mm, and then another of 2 mm.
fn sample(weight_of_large: Str) -> Layout {
  packets = "packet,kind,size_mm,count,carats_each\nX,opal,2,9,\nS,ruby,2,9,0.045\nL,ruby,4,9,{weight_of_large}"
  parts = [
    rubies(:main_stone(at(9.0, 0.0)), 2, 2),
    rubies(:main_stone(at(0.0, 0.0)), 4, 4),
    rubies(:main_stone(at(0.0, 9.0)), 2, 2),
  ]
  arrange(Design { outline: square_knots(40.0), parts }, Stock.from_csv(packets)).layout
}

test "each packet that's used has a line, with its settings and its weight" {
  layout = sample("0.3")
  expect issues(layout) == [Issue { packet: 1, count: 3 }, Issue { packet: 2, count: 1 }]
  expect issues(layout).map(issue => issue.settings(layout)) == ["1-2, 4", "3"]
  expect issues(layout)[0].carats(layout) == 0.135 and total_carats(layout) == 0.435
}

test "there's no total weight if a packet's is unknown" { expect total_carats(sample("")) is none }
