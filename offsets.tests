fn summary(added: [Int]) -> Text {
  var offsets = Offsets {}
  for offset in added { offsets.add(offset) }
  "{offsets}"
}

expect summary([5]) == "5 (1 in all)"
expect summary([0, 1, 2, 3, 4, 5, 6, 7, 12]) == "0-7, 12 (9 in all)"
expect summary([0, 2, 4, 6, 8, 10, 12, 14, 15]) == "0, 2, 4, 6, 8, 10, 12, 14-15 (9 in all)"
expect summary([0, 2, 4, 6, 8, 10, 12, 14, 16, 17]) == "0, 2, 4, 6, 8, 10, 12, 14, ... (10 in all)"
