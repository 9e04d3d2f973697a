fn short_bridge(limit: Size) -> Bridge {
  gauge = Gauge { name: "A", cell: 1, line: [4, 8, -4, -2], limit }
  Bridge { spans: [2, 2], length: 4, gauges: [gauge] }
}

fn readings(trucks: [Truck]) -> List<Int> {
  bridge = short_bridge(40)
  List.filled_by(8, beat => bridge.gauges[0].reading(trucks, beat))
}

test "a lone truck traces the influence line, and counts only while it's on the deck" {
  expect readings([Truck { weight: 3, entered: 1 }]) == [0, 12, 24, -12, -6, 0, 0, 0]
}

test "a truck on the next span eases a heavier one" {
  heavy = Truck { weight: 7, entered: 2 }
  expect readings([heavy])[3] == 56
  expect readings([Truck { weight: 4, entered: 1 }, heavy])[3] == 40
}

test "a reading at the limit is safe, and one above it isn't" {
  trucks = [Truck { weight: 5, entered: 0 }]
  expect not short_bridge(40).is_overloaded(trucks, 1)
  expect short_bridge(39).is_overloaded(trucks, 1)
}

test "relief never overloads a gauge" {
  expect not short_bridge(1).is_overloaded([Truck { weight: 9, entered: 0 }], 2)
}

test "a bridge carries a heavy truck only with a companion in the right place" {
  heavy = Truck { weight: 6, entered: 2 }
  expect not short_bridge(40).carries([heavy])
  expect not short_bridge(40).carries([Truck { weight: 2, entered: 0 }, heavy])
  expect short_bridge(40).carries([Truck { weight: 2, entered: 1 }, heavy])
}
