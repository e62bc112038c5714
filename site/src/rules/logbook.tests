import ./coach { plan_for }

fn hunted(lag: Int) -> Hunt {
  var hunt = Hunt(:dawn)
  while not hunt.dive.is_over() { hunt.step(plan_for(:dawn).controls(hunt.dive, lag: lag)) }

  hunt
}

expect score_of(hunted(0), false) == Score { breaths: 1, is_tight: true, is_unaided: true }

// A surge that starts 2.5 m behind its ring is 0.47 s late.
expect score_of(hunted(2_500), true) == Score { breaths: 1, is_tight: false, is_unaided: false }
expect score_of(hunted(8_000), true) is none

test "stars from different hunts add up, and the fewest breaths are kept" {
  var logbook = Logbook {}
  logbook.record(:dawn, Score { breaths: 2, is_tight: true, is_unaided: false })
  expect logbook.best_at(:dawn)?.stars() == 2
  logbook.record(:dawn, Score { breaths: 5, is_tight: false, is_unaided: true })
  expect logbook.best_at(:dawn) == Score { breaths: 2, is_tight: true, is_unaided: true }
  expect logbook.best_at(:noon) is none and logbook.first_unwon() == :noon
}
