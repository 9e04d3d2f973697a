import ./short_bridge { gauge_a, short_bridge }

fn with_limit(limit: Size) -> Bridge { short_bridge([Gauge { ..gauge_a, limit }]) }

fn readings(trucks: [Truck]) -> List<Int> {
  List.filled_by(8, beat => gauge_a.reading(trucks, beat))
}

test "a lone truck traces the influence line, and counts only while it's on the deck" {
  expect readings([Truck { weight: 3, entered: 1 }]) == [0, 12, 24, -12, -6, 0, 0, 0]
}

test "a truck on the next span eases a heavier one" {
  heavy = Truck { weight: 7, entered: 2 }
  expect readings([heavy])[3] == 56
  expect readings([Truck { weight: 4, entered: 1 }, heavy])[3] == 40
}

test "a reading at the limit is safe, and one above it isn't" {
  trucks = [Truck { weight: 5, entered: 0 }]
  expect not with_limit(40).is_overloaded(trucks, 1)
  expect with_limit(39).is_overloaded(trucks, 1)
}

test "relief never overloads a gauge" {
  expect not with_limit(1).is_overloaded([Truck { weight: 9, entered: 0 }], 2)
}

test "a bridge carries a heavy truck only with a companion in the right place" {
  heavy = Truck { weight: 6, entered: 2 }
  expect not with_limit(40).carries([heavy])
  expect not with_limit(40).carries([Truck { weight: 2, entered: 0 }, heavy])
  expect with_limit(40).carries([Truck { weight: 2, entered: 1 }, heavy])
}

test "a truck crosses alone if it only reaches the limit" {
  expect with_limit(40).carries_alone(5) and not with_limit(39).carries_alone(5)
}
