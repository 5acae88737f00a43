// The colors that tell one kind of stone from another, on the screen and on paper.
import extra/tui { Color }
import ./hue { Hue }
import ./stock { Stock }

// The colors on paper are pale, so that a number can be read on them. `gem` is the stone's own
// color, for the customer's picture.
pub table Tint | stone: Str | screen: Color  | paper: Str | gem: Hue {
  ice          | "diamond"  | :cyan          | "#eaf7fb"  | :ice
  red          | "ruby"     | :red           | "#f7b4bf"  | :red
  green        | "emerald"  | :green         | "#a9e3c0"  | :green
  blue         | "sapphire" | :numbered(33)  | "#b0c6f7"  | :blue
  violet       | "amethyst" | :magenta       | "#dcbdf2"  | :purple
  orange       | "citrine"  | :numbered(208) | "#fcd09a"  | :orange
  pink         | "coral"    | :numbered(211) | "#fddbe9"  | :coral
  gray         | "pearl"    | :numbered(246) | "#dddddd"  | :pearl
}

// A kind whose name has one of the stones above gets its color, and the other kinds share the last
// four.
pub fn Tint.of(kind: Str, stock: Stock) -> Tint {
  if named(kind) is some(tint) { return tint }
  others = stock.kinds().filter(other => named(other) is none)
  Tint.all[4 + (others.find_where(other => other == kind) else others.size) % 4]
}

pub fn named(kind: Str) -> Tint? { Tint.all.first_where(tint => kind.contains(tint.stone)) }
