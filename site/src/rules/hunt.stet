// A hunt is all the dives at one floe, until its crate is won. It counts her breaths.
import ./dive { Controls, Dive, are_in_the_middle }
import ./floe { Floe }
import ./units { tick }

pub type Breaths = Int where it >= 0

pub type Hunt { pub readonly dive: Dive, pub readonly dives: Int, pub readonly breaths: Breaths }
  // She has had one breath for each dive that she's come up from.
  claim @breaths == @dives - (if @dive.orca.is_under() { 1 } else { 0 })
  claim @dives >= 1

// Begins with a dive. A hunt that's taken up again has the `breaths` of its earlier ones.
pub fn Hunt.new(floe: Floe, breaths: Breaths = 0) -> Hunt {
  claim result.breaths == breaths

  Hunt { dive: Dive(floe), dives: breaths + 1, breaths }
}

pub fn Hunt.step(edit self, controls: Controls) {
  claim if old @dive.orca.depth > 0 and @dive.orca.depth == 0 {
    @breaths == old @breaths + 1
  } else {
    @breaths == old @breaths
  }

  claim @dive.now == old @dive.now + tick

  was_under = @dive.orca.is_under()
  @dive.step(controls)
  if was_under and not @dive.orca.is_under() { @breaths += 1 }
}

pub fn Hunt.come_up(edit self) {
  claim @breaths == old @breaths and @dive.activity == :watching

  @dive.come_up()
}

// Starts another dive, on a calm sea and with the crate and the pup back in the middle. It does
// nothing while she's under, so no dive can be dropped without its breath.
pub fn Hunt.dive_again(edit self) {
  claim @breaths == old @breaths and @dive.orca.is_under()
  claim if old @dive.orca.is_under() {
    identical(self, old self)
  } else {
    @dive.sea.waves.is_empty() and are_in_the_middle(@dive.crate, @dive.pup)
  }

  if @dive.orca.is_under() { return }
  @dive = Dive(@dive.floe)
  @dives += 1
}
