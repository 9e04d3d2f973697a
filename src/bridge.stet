// A bridge, its gauges, and what they read under a given traffic.

// A truck's weight in tonnes. One digit keeps the sums easy to do in your head.
pub type Weight = Int where 1 <= it <= 9

// The strain that one tonne adds to a gauge. A negative influence is relief.
pub type Influence = Int where -4 <= it <= 8

// A truck stands on cell 0 at the beat when it `entered`, and moves one cell with each beat.
pub data Truck { weight: Weight, entered: Size }

// Returns the truck's cell, which is negative before it enters and past the deck once it's across.
pub fn Truck.cell(self, beat: Size) -> Int { beat - @entered }

// A monitored point, which is mounted at `cell`. `line` has its influence for each cell of the
// deck.
pub data Gauge { name: Text, cell: Size, line: List<Influence>, limit: Size }

pub fn Gauge.influence(self, cell: Int) -> Influence {
  if 0 <= cell < @line.size { @line[cell] } else { 0 }
}

pub fn Gauge.reading(self, trucks: [Truck], beat: Size) -> Int {
  claim result == exact_reading(self, trucks, beat)

  var total = 0
  for truck in trucks { total += truck.weight * @influence(truck.cell(beat)) }
  total
}

// What the spec says that a gauge reads. It shares no code with `reading`.
pub spec fn exact_reading(gauge: Gauge, trucks: [Truck], beat: Int) -> Int {
  trucks.sum(truck => truck.weight * (gauge.line.get(beat - truck.entered) else 0))
}

pub fn Gauge.is_passed_by(self, reading: Int) -> Bool { reading > @limit }

// `spans` has the number of cells from each support to the next.
pub data Bridge { spans: List<Size>, length: Size, gauges: List<Gauge> }
  where length == spans.sum() and gauges.all(gauge => gauge.line.size == length)

pub fn Bridge.is_overloaded(self, trucks: [Truck], beat: Size) -> Bool {
  claim result == not within_limits(self, trucks, beat)

  @gauges.any(gauge => gauge.is_passed_by(gauge.reading(trucks, beat)))
}

pub spec fn within_limits(bridge: Bridge, trucks: [Truck], beat: Int) -> Bool {
  every gauge in bridge.gauges { exact_reading(gauge, trucks, beat) <= gauge.limit }
}

// Returns whether these trucks all get across, if no others enter.
pub fn Bridge.carries(self, trucks: [Truck]) -> Bool {
  claim result == every beat: Int { within_limits(self, trucks, beat) }

  for at, truck in trucks {
    invariant every earlier in trucks[..at] {
      every beat in earlier.entered..earlier.entered + @length { within_limits(self, trucks, beat) }
    }

    for beat in truck.entered..=truck.entered + @length {
      invariant every before in truck.entered..beat { within_limits(self, trucks, before) }

      if @is_overloaded(trucks, beat) { return false }
    }
  }

  true
}

// Returns whether a truck of this weight gets across with no companion.
pub fn Bridge.carries_alone(self, weight: Weight) -> Bool {
  claim result == not passes_a_limit_alone(self, weight)

  @carries([Truck { weight, entered: 0 }])
}

pub spec fn passes_a_limit_alone(bridge: Bridge, weight: Weight) -> Bool {
  any gauge in bridge.gauges {
    any influence in gauge.line { weight * influence > gauge.limit }
  }
}
