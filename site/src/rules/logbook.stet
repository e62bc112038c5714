// The best that the player has done at each floe.
import json { Json }
import ./dive { has_won }
import ./floe { Floe }
import ./hunt { Hunt }
import ./review { arrival_spread, arrive_within }

// A win earns one star, and each of the two flags another.
pub data Score { breaths: Int, is_tight: Bool, is_unaided: Bool }
Score is Json

// The scores are kept by each floe's name.
pub data Logbook { scores: Map<Text, Score> = Map() }
Logbook is Json

// In a tight set, every crest gets to the floe within this many milliseconds.
const tight_spread = 300

// Each dive ends in one breath, so this counts the last one even if she's still on her way up.
pub fn score_of(hunt: Hunt, had_rings: Bool) -> Score? {
  claim (result is not none) == has_won(hunt.dive)
  claim if result is some(score) {
    score.breaths == hunt.dives
      and score.is_tight == arrive_within(hunt.dive.sea, 300)
      and score.is_unaided == not had_rings
  }

  if not hunt.dive.is_won() { return none }
  Score {
    breaths: hunt.dives,
    is_tight: arrival_spread(hunt.dive.sea) <= tight_spread,
    is_unaided: not had_rings,
  }
}

pub fn Score.stars(self) -> Int {
  claim result == 1 + (if @is_tight { 1 } else { 0 }) + (if @is_unaided { 1 } else { 0 })

  1 + [@is_tight, @is_unaided].count(is_earned => is_earned)
}

pub fn Logbook.best_at(self, floe: Floe) -> Score? { @scores.get(floe.name) }

pub fn Logbook.record(edit self, floe: Floe, score: Score) {
  claim @scores.get(floe.name) is some(kept) and is_as_good(kept, score)

  // Nothing that has been earned is ever lost.
  claim every name, before in old @scores {
    @scores.get(name) is some(after) and is_as_good(after, before)
  }

  // Nothing is kept that wasn't earned, by this win or an earlier one at this floe.
  claim @scores.get(floe.name) is some(kept) and match (old @scores).get(floe.name) {
    some(before) => is_made_from(kept, before, score)
    none => kept == score
  }

  claim every name, after in @scores { name == floe.name or (old @scores).get(name) == after }

  best = @best_at(floe) else score
  @scores[floe.name] = Score {
    breaths: min(best.breaths, score.breaths),
    is_tight: best.is_tight or score.is_tight,
    is_unaided: best.is_unaided or score.is_unaided,
  }
}

spec fn is_as_good(score: Score, other: Score) -> Bool {
  score.breaths <= other.breaths
    and score.is_tight >= other.is_tight
    and score.is_unaided >= other.is_unaided
}

spec fn is_made_from(kept: Score, one: Score, other: Score) -> Bool {
  (kept.breaths == one.breaths or kept.breaths == other.breaths)
    and (if kept.is_tight { one.is_tight or other.is_tight })
    and (if kept.is_unaided { one.is_unaided or other.is_unaided })
}

// Where to carry on from.
pub fn Logbook.first_unwon(self) -> Floe {
  Floe.all.first_where(floe => @best_at(floe) is none) else :dawn
}
