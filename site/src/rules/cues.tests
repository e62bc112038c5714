import ./coach { plan_for }
import ./helpers { dive_of, played, tips_the_pup_first }
import ./units { tick }

test "a dive sounds each of its cues once, as it's played" {
  var dive = Dive(:dawn), heard = List<Cue>()
  while not dive.is_over() {
    dive.step(plan_for(:dawn).controls(dive))
    heard.extend(cues_between(dive, dive.now - tick, dive.now))
  }

  expect heard.size == 6 and heard[..3] == [Cue.run(:ripple), :run(:surge), :breath]
  expect heard.has(:arrival(:ripple)) and heard.has(:arrival(:surge)) and heard.has(:overboard)
}

test "each cue sounds in the tick when it happens" {
  dive = played(:dawn, plan_for(:dawn))
  [ripple, surge] = dive.sea.waves else panic("there should be two waves")
  for now in 0..dive.now by tick {
    earlier = max(0, now - tick)
    var due = List<Cue>()
    for wave in [ripple, surge] {
      if wave.size_at(now) == 0 and wave.size_at(now + tick) > 0 { due.push(:run(wave.lane)) }
      if wave.crest_at(now - 1) < 72_000 <= wave.crest_at(now + tick - 1) {
        due.push(:arrival(wave.lane))
      }
    }

    if dive.orca_at(earlier).depth > 0 and dive.orca_at(now).depth == 0 { due.push(:breath) }
    if dive.crate.offset_at(earlier) <= 3_000 < dive.crate.offset_at(now) { due.push(:overboard) }
    expect cues_between(dive, now, now + tick) == due
  }
}

test "the pup makes a splash of its own" {
  dive = dive_of(:nursery, tips_the_pup_first)
  expect cues_between(dive, 9_850, 9_855) == [Cue.overboard]
  expect cues_between(dive, 0, dive.now).count(cue => cue == :overboard) == 2
}
