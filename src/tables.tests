test "a column that's taken out leaves the others aligned as they were" {
  whole = Table {
    rows: [["Held", "Spare", "Kind", "Left"], ["9", "1", "ox", "8"]],
    numeric: [0, 1, 3],
  }

  expect whole.without("Spare").text() == "Held  Kind  Left\n   9  ox       8\n"
}
