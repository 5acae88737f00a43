// The colors that tell one kind of stone from another, on the screen and on paper.
import extra/tui { Color }
import ./stock { Stock }

// The colors on paper are pale, so that a number can be read on them. A quote's picture has no
// numbers, so it uses the gem's own color.
pub table Tint | stone: Str | screen: Color  | paper: Str | gem: Str {
  ice          | "diamond"  | :cyan          | "#eaf7fb"  | "#cfe4ee"
  red          | "ruby"     | :red           | "#f7b4bf"  | "#b3123a"
  green        | "emerald"  | :green         | "#a9e3c0"  | "#0b8a52"
  blue         | "sapphire" | :numbered(33)  | "#b0c6f7"  | "#1f45b0"
  violet       | "amethyst" | :magenta       | "#dcbdf2"  | "#7d3fb0"
  orange       | "citrine"  | :numbered(208) | "#fcd09a"  | "#e8921a"
  pink         | "coral"    | :numbered(211) | "#fddbe9"  | "#f2837b"
  gray         | "pearl"    | :numbered(246) | "#dddddd"  | "#c9c5bd"
}

// A kind whose name has one of the stones above gets its color, and the other kinds share the last
// four.
pub fn Tint.of(kind: Str, stock: Stock) -> Tint {
  if named(kind) is some(tint) { return tint }
  others = stock.kinds().filter(other => named(other) is none)
  Tint.all[4 + (others.find_where(other => other == kind) else others.size) % 4]
}

fn named(kind: Str) -> Tint? { Tint.all.first_where(tint => kind.contains(tint.stone)) }
