import ./coach { plan_for }
import ./units { tick }

test "a dive sounds each of its cues once, as it's played" {
  var dive = Dive(:dawn), heard = List<Cue>()
  while not dive.is_over() {
    dive.step(plan_for(:dawn).controls(dive))
    heard.extend(cues_between(dive, dive.now - tick, dive.now))
  }

  expect heard.size == 6 and heard[..3] == [Cue.run(:ripple), :run(:surge), :breath]
  expect heard.has(:arrival(:ripple)) and heard.has(:arrival(:surge)) and heard.has(:overboard)
}
