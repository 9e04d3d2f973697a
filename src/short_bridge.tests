// A bridge that's short enough to check by hand. A truck takes four beats to cross its two spans.
import ./bridge { Bridge, Gauge }

pub const gauge_a = Gauge { name: "A", cell: 1, line: [4, 8, -4, -2], limit: 40 }
pub const gauge_b = Gauge { name: "B", cell: 2, line: [-2, -4, 8, 4], limit: 40 }

pub fn short_bridge(gauges: [Gauge] = [gauge_a]) -> Bridge {
  Bridge { spans: [2, 2], length: 4, gauges }
}
