// The rules of one shift at the gate. This module knows nothing about the screen.
import ./bridge { Bridge, Gauge, Truck, Weight, exact_reading, within_limits }

// The points that a detour costs. Each tonne that gets across earns one.
pub const detour_fee = 3

pub type Move = admit | hold | detour

// The trucks of `queue` come to the gate in order, and it closes after `beats` decisions.
pub data Shift { bridge: Bridge, queue: List<Weight>, beats: Size }

// While a game is `clearing`, no more trucks can enter, and those on the deck roll on.
pub type Phase = open | clearing | finished | overloaded

// `admitted` keeps the trucks that are across too, so every reading and score follows from it.
pub type Game {
  pub readonly shift: Shift,
  pub readonly beat: Size = 0,
  pub readonly waiting: List<Weight>,
  pub readonly admitted: List<Truck> = [],
  pub readonly detoured: List<Weight> = [],
}
  // No freight is lost or counted twice.
  claim @waiting.sum() + @admitted.sum(truck => truck.weight) + @detoured.sum()
    == @shift.queue.sum()
  // No two trucks share a cell, and none has entered in the future.
  claim every i in 1..@admitted.size { @admitted[i - 1].entered < @admitted[i].entered }
  claim every truck in @admitted { truck.entered <= @beat }

// The game hasn't gone on past a beat at which a gauge was over its limit. That's true of every
// game that's really played, and only one that's imagined, by `advance`, can go further.
pub spec fn heeds_limits(game: Game) -> Bool {
  every earlier in 0..game.beat { within_limits(game.shift.bridge, game.admitted, earlier) }
}

pub fn Game.new(take shift: Shift) -> Game {
  claim identical(result.shift, old shift) and result.beat == 0
  claim result.waiting == (old shift).queue and result.admitted == [] and result.detoured == []

  Game { waiting: shift.queue, shift }
}

pub fn Game.reading(self, gauge: Gauge) -> Int {
  claim result == exact_reading(gauge, @admitted, @beat)

  gauge.reading(@admitted, @beat)
}

fn Game.is_across(self, truck: Truck) -> Bool { truck.cell(@beat) >= @shift.bridge.length }

pub fn Game.on_deck(self) -> List<Truck> {
  claim result == @admitted.filter(truck => 0 <= @beat - truck.entered < @shift.bridge.length)

  // No gauge counts a truck that's left out.
  claim every gauge in @shift.bridge.gauges {
    exact_reading(gauge, result, @beat) == exact_reading(gauge, @admitted, @beat)
  }

  @admitted.filter(truck => not @is_across(truck))
}

pub fn Game.delivered(self) -> Int {
  claim result == freight_across(self)

  @admitted.sum(truck => if @is_across(truck) { truck.weight } else { 0 })
}

pub fn Game.score(self) -> Int {
  claim result == freight_across(self) - 3 * @detoured.size

  @delivered() - detour_fee * @detoured.size
}

spec fn freight_across(game: Game) -> Int {
  game.admitted.sum(truck => {
    if truck.entered + game.shift.bridge.length <= game.beat { truck.weight } else { 0 }
  })
}

pub fn Game.phase(self) -> Phase {
  claim (result is :overloaded) == not within_limits(@shift.bridge, @admitted, @beat)
  claim if result is not :overloaded {
    (result is :open) == (@beat < @shift.beats and @waiting.size > 0)
  }

  claim if result is :clearing | :finished {
    (result is :finished)
      == every truck in @admitted { truck.entered + @shift.bridge.length <= @beat }
  }

  if @shift.bridge.is_overloaded(@admitted, @beat) { return :overloaded }
  if @beat < @shift.beats and not @waiting.is_empty() { return :open }
  if @admitted.all(truck => @is_across(truck)) { :finished } else { :clearing }
}

pub fn Game.is_over(self) -> Bool {
  claim result == not @allows(:hold)

  @phase() is :finished | :overloaded
}

pub fn Game.allows(self, move: Move) -> Bool {
  // A safe game is never cut short: the player can decide while there's time and a truck, and the
  // trucks on the deck always get to roll off it.
  claim result
    == (within_limits(@shift.bridge, @admitted, @beat)
      and ((@beat < @shift.beats and @waiting.size > 0)
        or (move is :hold
          and any truck in @admitted { @beat < truck.entered + @shift.bridge.length })))

  match @phase() {
    :open => true
    :clearing => move is :hold
    :finished | :overloaded => false
  }
}

// Makes a move, which takes one beat. Returns false, and changes nothing, if it isn't allowed.
pub fn Game.play(edit self, move: Move) -> Bool {
  claim result == (old self).allows(move)
  claim if not result { identical(self, old self) }
  claim if heeds_limits(old self) { heeds_limits(self) }
  claim if result { @beat == old @beat + 1 and identical(@shift, old @shift) }
  claim if result {
    @waiting == if move is :hold { old @waiting } else { (old @waiting)[1..] }
  }

  claim @admitted
    == if result and move is :admit {
      old @admitted + [Truck { weight: (old @waiting)[0], entered: @beat }]
    } else {
      old @admitted
    }

  claim @detoured
    == if result and move is :detour { old @detoured + [(old @waiting)[0]] } else { old @detoured }

  if not @allows(move) { return false }
  @advance(move)
  true
}

// Takes a beat even if the shift is over, to picture what would come next. A real move uses `play`.
pub fn Game.advance(edit self, move: Move) {
  require move is :hold or not @waiting.is_empty()

  @beat += 1
  match move {
    :admit => @admitted.push(Truck { weight: @waiting.remove(0), entered: @beat })
    :detour => @detoured.push(@waiting.remove(0))
    :hold => {}
  }
}
