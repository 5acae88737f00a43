// The stones to issue from the safe.
import ./layout { Layout }
import ./stock { Carats, Packet }

// `packet` is a position in the stock.
pub data Issue { packet: Size, count: Size }

// One line for each packet that the layout draws on, in the stock's order.
pub fn issues(layout: Layout) -> List<Issue> {
  // A line asks for just the stones that are on the map, and never for more than its packet holds.
  claim every issue in result {
    issue.packet < layout.stock.packets.size
      and issue.count == layout.stones.count(stone => stone.packet == issue.packet)
      and 1 <= issue.count <= layout.stock.packets[issue.packet].count
  }

  // No packet is listed twice, and no stone's packet is left off.
  claim every later in 0..result.size {
    every earlier in 0..later { result[earlier].packet < result[later].packet }
  }

  claim every stone in layout.stones {
    any issue in result { issue.packet == stone.packet }
  }

  var lines = List<Issue>()
  for packet in 0..layout.stock.packets.size {
    invariant every stone in layout.stones {
      if stone.packet < packet {
        any issue in lines { issue.packet == stone.packet }
      }
    }

    count = layout.used(packet)
    if count > 0 { lines.push(Issue { packet, count }) }
  }

  lines
}

// None if the stock doesn't say what this packet's stones weigh.
pub fn Issue.carats(self, layout: Layout) -> Carats? {
  Carats.units((try layout.stock.packets[@packet].carats_each).units * @count)
}

// None unless every line's weight is known, since a partial total would make a quote too low.
pub fn total_carats(layout: Layout) -> Carats? {
  var total: Carats = 0
  for issue in issues(layout) { total += try issue.carats(layout) }
  total
}

// The numbers on the map of the stones from this packet, as in "1-4, 9". Stones are numbered from 1
// in the order in which they were set.
pub fn Issue.settings(self, layout: Layout) -> Text {
  @runs(layout)
    .map(((first, last)) => if first == last { "{first}" } else { "{first}-{last}" })
    .join(", ")
}

// The first and last number of each run of this packet's stones.
fn Issue.runs(self, layout: Layout) -> List<(Int, Int)> {
  claim every run in result { 1 <= run.0 <= run.1 <= layout.stones.size }
  claim every index, stone in layout.stones {
    (stone.packet == @packet) == any run in result { run.0 <= index + 1 <= run.1 }
  }

  var runs = List<(Int, Int)>()
  for index, stone in layout.stones {
    invariant every run in runs { 1 <= run.0 <= run.1 <= index }

    // The runs cover just this packet's stones so far.
    invariant every done in 0..index {
      (layout.stones[done].packet == @packet) == any run in runs { run.0 <= done + 1 <= run.1 }
    }

    if stone.packet != @packet { continue }
    if runs.last() is some((first, last)) and last == index {
      runs[runs.size - 1] = (first, index + 1)
    } else {
      runs.push((index + 1, index + 1))
    }
  }

  runs
}
