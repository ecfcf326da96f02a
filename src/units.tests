test "metres are printed as they are" {
  expect [0, 5, 40_000_000].map(metres => Units.m.round(metres).figure()) == ["0", "5", "40000000"]
}

test "kilometres go to the nearest hundredth, and a half goes up" {
  expect [0, 4, 5, 25, 400, 994, 995, 1005, 40_000_000].map(
    metres => Units.km.round(metres).figure()
  ) == ["0.00", "0.00", "0.01", "0.03", "0.40", "0.99", "1.00", "1.01", "40000.00"]
}

// 25,146 m is exactly 15.625 miles.
test "so do miles" {
  expect [0, 8, 9, 19_312, 25_145, 25_146, 40_000_000].map(
    metres => Units.mi.round(metres).figure()
  ) == ["0.00", "0.00", "0.01", "12.00", "15.62", "15.63", "24854.85"]
}

test "no distance is too long to convert" {
  expect Units.km.round(Int.max_value()).figure() == "9223372036854775.81"
  expect Units.mi.round(1_609_344_000_000_000_000).figure() == "1000000000000000.00"
}
