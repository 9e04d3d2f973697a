const every_bridge = [weak_west, weak_east, two_spans, three_spans, weak_pier, viaduct]

fn span_of(crossing: Bridge, cell: Int) -> Int {
  List
    .filled_by(crossing.spans.size, span => crossing.spans[..span + 1].sum())
    .count(end => end <= cell)
}

test "a load strains its own span, relieves those beside it, and strains the ones beyond" {
  for crossing in every_bridge {
    for gauge in crossing.gauges.filter(gauge => gauge.name.ends_with("span")) {
      expect gauge.line[gauge.cell] == gauge.line.max()
      for cell, influence in gauge.line {
        match (span_of(crossing, cell) - span_of(crossing, gauge.cell)).abs() {
          0 => expect influence > 0
          1 => expect influence < 0
          2 => expect influence >= 0
          else => expect influence <= 0
        }
      }
    }
  }
}

test "a pier is strained by the spans on both sides of it, and relieved by the next" {
  expect weak_pier.gauges[0].line.map(influence => influence.sign())
    == List.filled(10, 1) + List.filled(5, -1)
}
