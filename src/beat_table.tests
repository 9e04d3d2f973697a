test "a reading is inverted from just over its limit, and not at it" {
  gauge = Gauge { name: "A", cell: 0, line: [1], limit: 40 }
  inverted = [-41, 0, 39, 40, 41, 99].filter(reading => reading_style(gauge, reading).reverse)
  expect inverted == [41, 99]
}
