// The color of a stone in the customer's picture, which follows from its kind's name alone.
import unicode
import ./species { Species }

pub table Hue | fill: Str {
  white       | "#fafafa"
  yellow      | "#f2d024"
  orange      | "#e8921a"
  pink        | "#f58fb9"
  red         | "#b3123a"
  green       | "#0b8a52"
  blue        | "#1f45b0"
  purple      | "#7d3fb0"
  brown       | "#7b4a24"
  black       | "#1c1c1c"
  ice         | "#cfe4ee"
  coral       | "#f2837b"
  pearl       | "#c9c5bd"
  gray        | "#9a9a9a"
}

// Those that a kind can name. If it names several, the earliest here counts.
const by_name: List<Hue> = [
  :white,
  :yellow,
  :orange,
  :pink,
  :red,
  :green,
  :blue,
  :purple,
  :brown,
  :black,
]

table usual_hue(species: Species) -> Hue {
  :diamond  => :ice
  :ruby     => :red
  :emerald  => :green
  :sapphire => :blue
  :amethyst => :purple
  :citrine  => :orange
  :coral    => :coral
  :pearl    => :pearl
}

pub fn Hue.of(kind: Str) -> Hue {
  words = kind.char_list()
    .split_where(char => not (unicode.is_letter(char) or unicode.is_digit(char)))
    .map(word => word.map(char => "{char}").join(""))
  by_name.first_where(hue => words.has(hue.name)) else Species.of(kind).map(usual_hue) else :gray
}
