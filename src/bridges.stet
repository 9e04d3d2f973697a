// The game's bridges. Their influence lines have the shape of a continuous beam's: a load strains
// the span that it's on, lifts the spans beside that, and slightly strains the ones beyond. Relief
// is about twice what a real beam gives, so that one companion makes a difference.
import ./bridge { Bridge, Gauge, Influence }

const two_span_west: List<Influence> = [2, 4, 6, 8, 6, 4, 2, -2, -3, -4, -4, -3, -2, -1]

const three_span_west: List<Influence> = [2, 5, 8, 5, 2, -2, -4, -4, -3, -1, 1, 1, 1, 1, 0]
const three_span_middle: List<Influence> = [-1, -3, -4, -3, -2, 2, 5, 8, 5, 2, -2, -3, -4, -3, -1]

// The deck over a pier is strained by the spans on both sides of it.
const three_span_pier: List<Influence> = [1, 3, 4, 4, 2, 2, 4, 4, 3, 1, -1, -2, -2, -2, -1]

const four_span_west: List<Influence> = [3, 8, 6, 2, -3, -4, -3, -1, 1, 2, 1, 0, 0, -1, -1, 0]
const four_span_second: List<Influence> = [-1, -3, -4, -3, 2, 7, 7, 2, -3, -4, -3, -1, 1, 2, 1, 0]

fn bridge_of(spans: [Size], gauges: [Gauge]) -> Bridge {
  Bridge { spans, length: spans.sum(), gauges }
}

pub const weak_west =
  bridge_of([7, 7], [Gauge { name: "west span", cell: 3, line: two_span_west, limit: 40 }])

pub const weak_east = bridge_of(
  [7, 7],
  [Gauge { name: "east span", cell: 10, line: two_span_west.reversed(), limit: 40 }],
)

pub const two_spans = bridge_of(
  [7, 7],
  [
    Gauge { name: "west span", cell: 3, line: two_span_west, limit: 44 },
    Gauge { name: "east span", cell: 10, line: two_span_west.reversed(), limit: 44 },
  ],
)

pub const three_spans = bridge_of(
  [5, 5, 5],
  [
    Gauge { name: "west span", cell: 2, line: three_span_west, limit: 48 },
    Gauge { name: "mid span", cell: 7, line: three_span_middle, limit: 40 },
    Gauge { name: "east span", cell: 12, line: three_span_west.reversed(), limit: 48 },
  ],
)

pub const weak_pier = bridge_of(
  [5, 5, 5],
  [
    Gauge { name: "west pier", cell: 4, line: three_span_pier, limit: 48 },
    Gauge { name: "east span", cell: 12, line: three_span_west.reversed(), limit: 48 },
  ],
)

pub const viaduct = bridge_of(
  [4, 4, 4, 4],
  [
    Gauge { name: "1st span", cell: 1, line: four_span_west, limit: 52 },
    Gauge { name: "2nd span", cell: 5, line: four_span_second, limit: 42 },
    Gauge { name: "4th span", cell: 14, line: four_span_west.reversed(), limit: 52 },
  ],
)
