// What the designer has drawn and chosen. It holds no stones, since those are worked out from it
// and from the day's stock.
import json { Json }
import ./curve { Knot }
import ./geometry { Spot }
import ./gold { Plate }
import ./layout { Margin }
import ./stock { Diameter, Name, Stock }

pub data Design {
  outline: List<Knot> = [],
  margin: Margin = 0.2,
  plate: Plate = Plate {},
  parts: List<Part> = [],
}

pub Design is Json { is_saved = true }

// A group of stones of one kind, whose sizes the program picks from a range.
pub data Part { form: Form, kind: Name, largest: Diameter, smallest: Diameter }
  where smallest <= largest, "the smallest size is above the largest"

pub type Form = main_stone(Spot) | row(Row) | cluster(Cluster) | border | pave

pub table Form.title(self) -> Str {
  :main_stone(_) => "main stone"
  :row(_)        => "row"
  :cluster(_)    => "cluster"
  :border        => "border"
  :pave          => "pavé"
}

pub data Row { knots: List<Knot>, taper: Taper } where knots.size >= 2, "a row needs two points"

pub type Rings = Int where 1 <= it <= 9

pub data Cluster { center: Spot, rings: Rings }

// `tail` runs from the largest size at a row's first point to the smallest at its last.
pub table Taper | title: Str {
  even          | "one size"
  ends          | "tapers to both ends"
  tail          | "tapers to its last point"
}

// The sizes to pick from, from the largest down. If the stock has none in the range, it's the
// largest that was asked for, so that the stones that are missing can be counted. A main stone
// has just the size that the screen shows, even if its file gives a range.
pub fn Part.sizes(self, stock: Stock) -> List<Diameter> {
  claim not result.is_empty()
  claim every size in result { @smallest <= size <= @largest }
  claim @form is not :main_stone(_) or result == [@largest]

  if @form is :main_stone(_) { return [@largest] }
  sizes = stock.sizes(@kind).filter(size => @smallest <= size <= @largest)
  if sizes.is_empty() { [@largest] } else { sizes }
}

// Something that the designer can select.
pub type Target = outline | part(Size)

// The outline comes first, and then the parts.
pub fn Target.position(self) -> Size {
  if self is :part(index) { index + 1 } else { 0 }
}

pub fn Target.at(position: Size) -> Target {
  if position == 0 { :outline } else { :part(position - 1) }
}

// The points by which it can be moved.
pub fn Design.knots(self, target: Target) -> List<Knot> {
  :part(index) = target else return @outline
  match @parts[index].form {
    :main_stone(center) => [Knot { at: center }]
    :row(row) => row.knots
    :cluster(cluster) => [Knot { at: cluster.center }]
    :border | :pave => []
  }
}
