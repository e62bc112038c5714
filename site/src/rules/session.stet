// All that the page does with hunts: diving, demos, playing again and changing floe.
import ./coach { plan_for }
import ./dive { Controls, Dive, has_won }
import ./floe { Floe }
import ./hunt { Breaths, Hunt }
import ./logbook { Score, score_of }
import ./units { tick }

pub type Phase = ready | diving | reviewing

pub type Session {
  pub readonly phase: Phase,
  // The hunt that's on the screen.
  pub readonly hunt: Hunt,
  // While the coach shows how it's done, the player's own hunt waits here.
  set_aside: Hunt?,
  pub readonly has_rings: Bool,
  // What the dive on the screen has earned.
  pub readonly score: Score?,
}
  // She's up before a dive is reviewed, so its breath has been counted.
  claim if @phase == :reviewing { @hunt.dive.orca.depth == 0 }
  claim if @phase == :ready { @set_aside is none and is_untouched(@hunt.dive) }
  // A demo is at the player's floe, and never interrupts a dive of theirs.
  claim if @set_aside is some(own) {
    own.dive.floe == @hunt.dive.floe and (is_untouched(own.dive) or own.dive.orca.depth == 0)
  }
  // The player's own win has a score from the moment that it's won, and nothing else has one.
  claim (@score is not none) == (@set_aside is none and has_won(@hunt.dive))
  // No dive in which the pup has fallen has one. Its ice reaches 2 m from its middle.
  claim @score is none or (@hunt.dive.pup?.offset else 0).abs() <= 2_000
  // A score has every breath of the hunt, with the one that she's coming up for if she's still
  // under.
  claim if @score is some(score) {
    score.breaths == @hunt.breaths + (if @hunt.dive.orca.depth > 0 { 1 } else { 0 }) >= 1
  }

// The player's hunt, whether or not it's on the screen.
spec fn Session.own(self) -> Hunt { @set_aside else @hunt }

// It's a whole new dive, with nothing in it from any other.
spec fn is_untouched(dive: Dive) -> Bool {
  dive == Dive(dive.floe)
    and dive.now == 0
    and dive.orca.depth > 0
    and dive.sea.waves.is_empty()
    and dive.activity == :swimming
}

// `breaths` is the count that was saved at this floe.
pub fn Session.new(floe: Floe, breaths: Breaths, has_rings: Bool = true) -> Session {
  claim result.phase == :ready and result.hunt.dive.floe == floe and result.has_rings == has_rings
  claim result.hunt.breaths == breaths

  Session {
    phase: :ready,
    hunt: Hunt(floe, breaths: breaths),
    set_aside: none,
    has_rings,
    score: none,
  }
}

pub fn Session.is_demo(self) -> Bool { @set_aside is not none }

// Whether the player has nothing more to do in this dive.
pub fn Session.can_skip(self) -> Bool {
  @phase == :diving and (@is_demo() or @hunt.dive.activity == :watching)
}

// Takes up another floe's hunt, from the `breaths` that were saved there. Choosing this floe again
// changes nothing, so it can't hide a breath.
pub fn Session.choose(edit self, floe: Floe, breaths: Breaths) {
  // No dive is dropped before it's over, so neither is a win that it would have brought.
  claim if old @phase == :diving or floe == old @hunt.dive.floe {
    identical(self, old self)
  } else {
    @phase == :ready
      and @hunt.dive.floe == floe
      and @hunt.breaths == breaths
      and @has_rings == old @has_rings
  }

  if @phase == :diving or floe == @hunt.dive.floe { return }
  self = Session(floe, breaths, has_rings: @has_rings)
}

pub fn Session.start_dive(edit self) {
  // Her breaths carry over from dive to dive, and past any demo, until the crate has been won.
  spec before = (old self).own()
  claim if old @phase == :diving {
    identical(self, old self)
  } else {
    @phase == :diving
      and @set_aside is none
      and is_untouched(@hunt.dive)
      and @hunt.breaths == (if has_won(before.dive) { 0 } else { before.breaths })
  }

  // Tipping the pup never clears them.
  claim if before.dive.pup?.fell_at is not none { @own().breaths == before.breaths }

  claim @hunt.dive.floe == before.dive.floe and @has_rings == old @has_rings

  if @phase == :diving { return }
  if @set_aside.take() is some(own) { @hunt = own }
  if @hunt.dive.is_won() { @hunt = Hunt(@hunt.dive.floe) } else { @hunt.dive_again() }
  @score = none
  @phase = :diving
}

pub fn Session.start_demo(edit self) {
  claim identical(@own(), (old self).own()) and @has_rings == old @has_rings
  claim if old @phase == :diving {
    identical(self, old self)
  } else {
    @phase == :diving and @set_aside is not none and is_untouched(@hunt.dive)
  }

  if @phase == :diving { return }
  if @set_aside is none { @set_aside = @hunt }
  @hunt = Hunt(@hunt.dive.floe)
  @score = none
  @phase = :diving
}

// A dive has rings throughout or not at all, so a win without them never had their help.
pub fn Session.set_rings(edit self, is_on: Bool) {
  claim identical(self, Session { ..old self, has_rings: @has_rings })
  claim @has_rings == if @phase == :diving { old @has_rings } else { is_on }

  if @phase != :diving { @has_rings = is_on }
}

pub fn Session.come_up(edit self) {
  claim identical(self, Session { ..old self, hunt: @hunt })
  claim @hunt.breaths == old @hunt.breaths and @hunt.dive.floe == old @hunt.dive.floe
  claim if @phase == :diving and @set_aside is none {
    @hunt.dive.activity == :watching
  } else {
    identical(self, old self)
  }

  // Any dive or demo can then be played out.
  claim @can_skip() or @phase != :diving

  if @phase == :diving and not @is_demo() { @hunt.come_up() }
}

// Lets one tick of a dive go by. In a demo, the coach plays in place of these controls.
// Returns the count to save at this floe, if there's a new one.
pub fn Session.step(edit self, controls: Controls) -> Breaths? {
  // The player's count goes up by one as their orca surfaces. Nothing else here changes it.
  claim if old @set_aside is none and old @hunt.dive.orca.depth > 0 and @hunt.dive.orca.depth == 0 {
    @own().breaths == (old self).own().breaths + 1
  } else {
    @own().breaths == (old self).own().breaths
  }

  // Each of those breaths is saved until the dive is won. Then the next hunt's count is saved,
  // which is 0. Nothing else is, so a demo or an idle tab can't overwrite a count.
  claim if @score is none {
    result == if @own().breaths > (old self).own().breaths { some(@own().breaths) } else { none }
  } else {
    result == if old @score is none { some(0) } else { none }
  }

  // A fresh count is only ever saved with a score, and no score is taken back, so the pup stays on.
  claim if result == some(0) { @score is not none }

  claim identical(@set_aside, old @set_aside) and @has_rings == old @has_rings
  claim @hunt.dive.floe == old @hunt.dive.floe
  claim if old @phase == :diving {
    @hunt.dive.now == old @hunt.dive.now + tick
      and @phase == if @hunt.dive.is_over() { Phase.reviewing } else { Phase.diving }
      and (old @score is not none or @score is none or @score == score_of(@hunt, @has_rings))
  } else {
    identical(self, old self)
  }

  // Skipping ahead stops only once the dive is over, so a new one can always start after it.
  claim if old @can_skip() { @can_skip() or @phase == :reviewing }

  // A score is saved as soon as it's made, so it can't change afterward.
  claim if old @score is not none { @score == old @score }

  if @phase != :diving { return none }
  is_demo = @is_demo()
  breaths_before = @hunt.breaths
  @hunt.step(if is_demo { plan_for(@hunt.dive.floe).controls(@hunt.dive) } else { controls })
  if @hunt.dive.is_over() { @phase = :reviewing }
  if is_demo or @score is not none { return none }
  @score = score_of(@hunt, @has_rings)
  if @score is not none { return 0 }
  if @hunt.breaths == breaths_before { none } else { @hunt.breaths }
}
