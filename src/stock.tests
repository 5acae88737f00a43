const header = "packet,kind,size_mm,count\n"

test "a list from a spreadsheet is read, with or without weights" {
  stock = Stock.from_csv(
    "\u{feff}count,packet,kind,size_mm,carats_each,supplier\r\n40, R1 ,Ruby,1.5,0.019,Shah\r\n7,R2,ruby,2,,\r\n"
  )
  expect stock.packets == [
    Packet { label: "R1", kind: "ruby", diameter: 1.5, count: 40, carats_each: 0.019 },
    Packet { label: "R2", kind: "ruby", diameter: 2, count: 7 },
  ]
}

test "kinds and sizes are listed once, and an empty packet offers neither" {
  stock =
    Stock.from_csv(header + "A,ruby,1.5,4\nB,ruby,2,9\nC,ruby,1.5,3\nD,ruby,3,0\nE,opal,3,0\n")
  expect stock.kinds() == ["ruby"] and stock.sizes("ruby") == [2, 1.5]
}

test "a packet that makes no sense is refused, with its line" {
  line =
    each("A,ruby,0.2,4", "A,ruby,51,4", "A,ruby,1.555,4", "A,ruby,2,-1", "A,,2,4", "A,ru\x1bby,2,4")
  expect Stock.from_csv(header + line) fails csv.RecordError { line: 2, .. }
}

test "a label can't be used twice" {
  expect Stock.from_csv(header + "A,ruby,2,4\nA,opal,3,4") fails RepeatedLabel { label: "A" }
}

const priced = "packet,kind,size_mm,count,rate_per_carat\n"

test "a packet's rate may be blank, or from 0 to 10,000,000" {
  stock =
    Stock.from_csv(priced + "A,ruby,2,4, \nB,ruby,2,4,0\nC,ruby,2,4, 7.25\nD,ruby,2,4,10000000")
  expect stock.packets.map(packet => packet.rate_per_carat) == [none, 0, 7.25, 10_000_000]
}

test "any other rate is refused, by its packet's name" {
  rate = each("abc", "-0.01", "10000000.01", "1.005", "₹5", "30,000", `"30,000"`, "9".repeat(30))
  expect Stock.from_csv(
    priced + "A,ruby,2,4,1\n\n B ,ruby,2,4,{rate}\nC,ruby,2,4,1"
  ) fails BadPacket { label: "B", .. }
}
