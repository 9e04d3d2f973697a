test "a curve rises for strain and hangs below the axis for relief" {
  var frame = Frame.new((32, 3))
  draw_curve(edit frame, Gauge { name: "A", cell: 1, line: [4, 8, 0, -2], limit: 40 }, 1)
  rows = frame.text().lines().map(line => Text(line.trim()))
  expect rows == ["▂▄▆█▄", "▆███████▄", "▇▆▅▄▅▆"]
}

test "a reading turns yellow near its limit, and red only past it" {
  gauge = Gauge { name: "A", cell: 0, line: [1], limit: 40 }
  colors = [-1, 0, 30, 31, 40, 41].map(reading => reading_color(gauge, reading))
  expect colors == [:cyan, :green, :green, :yellow, :yellow, :red]
}
