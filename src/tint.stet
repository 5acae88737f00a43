// The colors that tell one kind of stone from another, on the screen and on the setting map.
import extra/tui { Color }
import ./layout { Layout }
import ./species { Species }
import ./stock { Stock }

// The colors on paper are pale, so that a number can be read on them.
pub table Tint | screen: Color  | paper: Str {
  ice          | :cyan          | "#eaf7fb"
  red          | :red           | "#f7b4bf"
  green        | :green         | "#a9e3c0"
  blue         | :numbered(33)  | "#b0c6f7"
  violet       | :magenta       | "#dcbdf2"
  orange       | :numbered(208) | "#fcd09a"
  pink         | :numbered(211) | "#fddbe9"
  gray         | :numbered(246) | "#dddddd"
}

table usual_tint(species: Species) -> Tint {
  :diamond  => :ice
  :ruby     => :red
  :emerald  => :green
  :sapphire => :blue
  :amethyst => :violet
  :citrine  => :orange
  :coral    => :pink
  :pearl    => :gray
}

// The kinds that have no usual tint take these in turn, in the stock's order.
const for_others: List<Tint> = [:violet, :orange, :pink, :gray]

// The tint of each kind that's in stock.
fn by_kind(stock: Stock) -> Map<Text, Tint> {
  var tints = Map<Text, Tint>(), others = 0
  for kind in stock.kinds() {
    if Species.of(kind) is some(species) {
      tints[kind] = usual_tint(species)
    } else {
      tints[kind] = for_others[others % for_others.size]
      others += 1
    }
  }

  tints
}

// The tint of each stone that's set.
pub fn of_stones(layout: Layout) -> List<Tint> {
  tints = by_kind(layout.stock)
  layout.stones.map(
    stone => tints.get(layout.stock.packets[stone.packet].kind) else panic("its packet has stones")
  )
}
