// The colors that tell one kind of stone from another, on the screen and on paper.
import extra/tui { Color }
import ./hue { Hue }
import ./layout { Layout }
import ./stock { Stock }

// The colors on paper are pale, so that a number can be read on them. `gem` is the stone's own
// color, for the customer's picture.
pub table Tint | stone: Str | screen: Color  | paper: Str | gem: Hue {
  ice          | "diamond"  | :cyan          | "#eaf7fb"  | :ice
  red          | "ruby"     | :red           | "#f7b4bf"  | :red
  green        | "emerald"  | :green         | "#a9e3c0"  | :green
  blue         | "sapphire" | :numbered(33)  | "#b0c6f7"  | :blue
  violet       | "amethyst" | :magenta       | "#dcbdf2"  | :purple
  orange       | "citrine"  | :numbered(208) | "#fcd09a"  | :orange
  pink         | "coral"    | :numbered(211) | "#fddbe9"  | :coral
  gray         | "pearl"    | :numbered(246) | "#dddddd"  | :pearl
}

// The tint of each kind that's in stock. A kind whose name has one of the stones above gets its
// color, and the other kinds share the last four.
fn by_kind(stock: Stock) -> Map<Text, Tint> {
  var tints = Map<Text, Tint>(), others = 0
  for kind in stock.kinds() {
    tints[kind] = named(kind) else {
      others += 1
      Tint.all[4 + (others - 1) % 4]
    }
  }

  tints
}

// The tint of each stone that's set.
pub fn of_stones(layout: Layout) -> List<Tint> {
  tints = by_kind(layout.stock)
  layout.stones.map(
    stone => tints.get(layout.stock.packets[stone.packet].kind) else panic("its packet has stones")
  )
}

pub fn named(kind: Str) -> Tint? { Tint.all.first_where(tint => kind.contains(tint.stone)) }
