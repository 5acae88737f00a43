const header = "packet,kind,size_mm,count\n"

test "a list from a spreadsheet is read, with or without weights" {
  stock = Stock.from_csv(
    "\u{feff}count,packet,kind,size_mm,carats_each,supplier\r\n40, R1 ,Ruby,1.5,0.019,Shah\r\n7,R2,ruby,2,,\r\n"
  )
  expect stock.packets == [
    Packet { label: "R1", kind: "ruby", diameter: 1.5, count: 40, carats_each: 0.019 },
    Packet { label: "R2", kind: "ruby", diameter: 2, count: 7 },
  ]
  expect stock.find("R2") == 1 and stock.find("R3") is none
}

test "kinds and sizes are listed once, and an empty packet offers neither" {
  stock =
    Stock.from_csv(header + "A,ruby,1.5,4\nB,ruby,2,9\nC,ruby,1.5,3\nD,ruby,3,0\nE,opal,3,0\n")
  expect stock.kinds() == ["ruby"] and stock.sizes("ruby") == [2, 1.5]
}

test "a packet that makes no sense is refused, with its line" {
  line =
    each("A,ruby,0.2,4", "A,ruby,51,4", "A,ruby,1.555,4", "A,ruby,2,-1", "A,,2,4", "A,ru\x1bby,2,4")
  expect Stock.from_csv(header + line) fails csv.RecordError { line: 2, .. }
}

test "a label can't be used twice" {
  expect Stock.from_csv(header + "A,ruby,2,4\nA,opal,3,4") fails RepeatedLabel { label: "A" }
}
