// The packets of stones in the safe, as the back office lists them in a CSV file.
import csv
import system
import unicode
import ./listing
import ./money { Rate }

pub type Mm = Decimal(2)
pub type Diameter = Mm where 0.5 <= it <= 50, "must be from 0.5 to 50 mm"
pub type Radius = Int where 250 <= it <= 25_000  // in microns
pub type Carats = Decimal(4)
pub type StoneWeight = Carats where 0 < it <= 1000, "must be above 0, and at most 1000"
pub type Name = Text where is_name(it), "can't be blank or hold a control character"

fn is_name(text: Str) -> Bool {
  not text.is_blank() and not text.chars.any(char => Int(char) < 32 or char.is_unsafe_to_print())
}

// "Ruby" and "ruby" are one kind, so each that's read from a file goes through this.
pub fn kind_named(name: Name) -> Name { unicode.lower(name) }

pub fn microns(length: Mm) -> Int { length.units * 10 }

pub fn radius(diameter: Diameter) -> Radius { diameter.units * 5 }

// Round stones of one kind and size.
pub data Packet {
  label: Name,
  kind: Name,
  diameter: Diameter,
  count: Size,
  carats_each: StoneWeight? = none,
  rate_per_carat: Rate? = none,
}

Packet is csv.Csv {
  label as "packet"
  diameter as "size_mm"
}

pub fn Packet.description(self) -> Text { "{@diameter} mm {@kind}" }

pub data Stock { packets: List<Packet> }

pub data RepeatedLabel { label: Text }

RepeatedLabel is Shown {
  fn text(self) -> LogLine { "the packet {@label} is listed twice" }
}

pub data BadPacket { label: Text, problem: Text }

BadPacket is Shown {
  fn text(self) -> LogLine { "the packet {@label}, {system.unquoted_line(@problem)}" }
}

fn read_packets(text: Str) -> List<Packet> {
  options = csv.RecordOptions { allow_missing: ["carats_each", "rate_per_carat"], trim_cells: true }
  csv.decode<Packet>(text, ',', options) catch e {
    line = match e {
      csv.RecordError { column: "rate_per_carat", line, .. } => line
      csv.ParseError { kind: :wrong_cell_count, line } => line
      else => fail e
    }

    label = listing.name_on_line(text, line, "packet") else fail e
    fail BadPacket { label, problem: "{e}" }
  }
}

pub fn Stock.from_csv(text: Str) -> Stock {
  var packets = read_packets(text), labels = Set<Text>()
  for edit packet in packets {
    if labels.has(packet.label) { fail RepeatedLabel { label: packet.label } }
    labels.add(packet.label)
    packet.kind = kind_named(packet.kind)
  }

  Stock { packets }
}

// In the order in which they're listed.
pub fn Stock.kinds(self, with_empty: Bool = false) -> List<Name> {
  var kinds = Set<Name>()
  for packet in @packets {
    if with_empty or packet.count > 0 { kinds.add(packet.kind) }
  }

  kinds.keys()
}

// The sizes that are in stock for this kind, from the largest down.
pub fn Stock.sizes(self, kind: Str, with_empty: Bool = false) -> List<Diameter> {
  var sizes = List<Diameter>()
  for packet in @packets {
    if packet.kind == kind and (with_empty or packet.count > 0) {
      sizes.push_unique(packet.diameter)
    }
  }

  sizes.sorted().reversed()
}
