// The best score that a shift has ended with, on each level.
import ./campaign { LevelNumber }

pub type BestScores { by_level: Map<LevelNumber, Int> = Map() }

pub fn BestScores.new() -> BestScores { BestScores {} }

pub fn BestScores.get(self, number: LevelNumber) -> Int? { @by_level.get(number) }

pub fn BestScores.record(edit self, number: LevelNumber, score: Int) {
  edit best = @by_level.get_or_insert(number, score)
  best = max(best, score)
}

// The rest of this file is for Session's claims.

pub spec fn keeps_or_betters(after: BestScores, before: BestScores) -> Bool {
  every number, score in before.by_level {
    after.by_level.get(number) is some(now) and now >= score
  }
}

// The score has counted toward this level's best, and no other best score is different.
pub spec fn counts_score(
  after: BestScores,
  before: BestScores,
  number: LevelNumber,
  score: Int,
) -> Bool {
  (now, earlier) = (after.by_level, before.by_level)
  now.get(number) is some(best)
    and best == max(score, earlier.get(number) else score)
    and every other: LevelNumber { other == number or now.get(other) == earlier.get(other) }
}
