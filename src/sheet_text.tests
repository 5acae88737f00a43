import ./arrange { arrange }
import ./design { Cluster, Part }
import ./reader { section }
import ./samples { at, rubies, square_knots, stock_of }

fn sheet_of(parts: List<Part>, packets: [Text], percent: SparePercent = 0) -> Text {
  design = Design { outline: square_knots(20.0), parts }
  text(design, arrange(design, stock_of(packets)), percent)
}

test "the sheet lists the stones to issue, the metal and each setting" {
  parts = [rubies(:main_stone(at(0.0, -4.0)), 6, 6), rubies(:main_stone(at(5.0, 5.0)), 2, 2)]
  sheet = sheet_of(parts, ["S,ruby,2,9", "L,ruby,6,1"])
  expect section(sheet, "PENDANT JOB SHEET").join("\n")
    == "20.00 by 20.00 mm, 3 stones, margin 0.20 mm"
  expect section(sheet, "STONES TO ISSUE").join("\n") == """
    Packet  Kind  Size mm  Issue  Left   Carats  Settings
    S       ruby     2.00      2     7  unknown  2-3
    L       ruby     6.00      1     0  unknown  1
    Total                      3        unknown
    """
  expect section(sheet, "METAL").join("\n") == """
    18K gold, 15.6 g/cm³               Grams
    Plate of 400.0 mm², 1.20 mm thick  7.488
    Less the seats                     0.377
    Estimated metal weight             7.111
    Fine gold in that                  5.333
    The bail, collets and wastage are not included.
    """
  expect section(sheet, "AND THE TOP").join("\n") == """
    No.  Packet  Stone         Right mm  Down mm
      1  L       6.00 mm ruby      0.00     6.00
      2  S       2.00 mm ruby      5.00    15.00
      3  S       2.00 mm ruby     -5.00    15.00
    """
  expect not sheet.contains("NOT SET")
}

test "spares have a column and a note, which names each packet that has too few" {
  parts = [
    rubies(:main_stone(at(0.0, -4.0)), 6, 6),
    rubies(:main_stone(at(5.0, 5.0)), 2, 2),
    rubies(:main_stone(at(2.0, 5.0)), 1, 1),
  ]
  sheet = sheet_of(parts, ["T,ruby,1,2", "S,ruby,2,9", "L,ruby,6,1"], 5)
  expect section(sheet, "STONES TO ISSUE").join("\n") == """
    Packet  Kind  Size mm  Issue  Spare  Left   Carats  Settings
    T       ruby     1.00      2      0     0  unknown  4-5
    S       ruby     2.00      2      1     6  unknown  2-3
    L       ruby     6.00      1      0     0  unknown  1
    Total                      5      1        unknown
    Spares are 5% for sizes up to 2.00 mm. Unused spares go back to the safe.
    Too few are left in T for its spares: 1 short.
    """
}

test "the sheet says what was left out" {
  parts = [
    rubies(:cluster(Cluster { center: at(0.0, 0.0), rings: 1 }), 2, 2),
    rubies(:main_stone(at(9.5, 0.0)), 2, 2),
    rubies(:border, 30, 30),
  ]
  expect section(sheet_of(parts, ["S,ruby,2,4"]), "NOT SET AS DRAWN").join("\n") == """
    Part 1, ruby cluster: 3 left out, short of stock (3 of 2.00 mm)
    Part 2, ruby main stone: 2 left out, outside the outline or too near its edge
    Part 3, ruby border: no room for any stones
    """
}

test "every stone's number can be read on a crowded map, exactly once" {
  design = Design { outline: square_knots(14.0), margin: 0.05, parts: [rubies(:pave, 2, 0.5)] }
  layout = arrange(design, stock_of(["A,ruby,2,12", "B,ruby,0.8,150", "C,ruby,0.5,999"])).layout
  numbers =
    map_text(layout).chars.map(char => if char.is_digit() { "{char}" } else { " " }).join("")
  expect layout.stones.size > 200
  expect numbers.words().filter_map(word => word.to_int()).sorted()
    == List.filled_by(layout.stones.size, index => index + 1)
}
