// The stones that are known by name. Each has a usual color, in tint.stet and in hue.stet.

// If a kind's name has several, the earliest here counts.
pub type Species = diamond | ruby | emerald | sapphire | amethyst | citrine | coral | pearl

// It may be anywhere in the name, as in "burma ruby" or "diamonds".
pub fn Species.of(kind: Str) -> Species? {
  Species.all.first_where(species => kind.contains(species.name))
}
