import ./coach { plan_for }

fn hunted(lag: Int) -> Hunt {
  var hunt = Hunt(:dawn)
  while not hunt.dive.is_over() { hunt.step(plan_for(:dawn).controls(hunt.dive, lag: lag)) }

  hunt
}

expect score_of(hunted(0), false) == Score { breaths: 1, is_tight: true, is_unaided: true }

// A surge that starts 2.5 m behind its ring is 0.47 s late.
expect score_of(hunted(2_500), true) == Score { breaths: 1, is_tight: false, is_unaided: false }
expect score_of(hunted(8_000), true) is none

test "stars from different hunts add up, and the fewest breaths are kept" {
  var logbook = Logbook {}
  logbook.record(:dawn, Score { breaths: 2, is_tight: true, is_unaided: false })
  expect logbook.best_at(:dawn)?.stars() == 2
  logbook.record(:dawn, Score { breaths: 5, is_tight: false, is_unaided: true })
  expect logbook.best_at(:dawn) == Score { breaths: 2, is_tight: true, is_unaided: true }
  expect logbook.best_at(:noon) is none and logbook.first_unwon() == :noon
}

// Two floes and a few counts are enough to make wins overlap.
type Breaths = Int where 1 <= it <= 4
data Win { is_at_noon: Bool, breaths: Breaths, is_tight: Bool, is_unaided: Bool }

test "after any wins, each floe has just the best of its own" (wins: [Win]) {
  var logbook = Logbook {}
  for Win { is_at_noon, breaths, is_tight, is_unaided } in wins {
    logbook.record(if is_at_noon { :noon } else { :dawn }, Score { breaths, is_tight, is_unaided })
  }

  for floe in Floe.all {
    own = wins.filter(win => floe == if win.is_at_noon { Floe.noon } else { Floe.dawn })
    best = own.map(win => Int(win.breaths)).min().map(breaths => Score {
      breaths,
      is_tight: own.any(win => win.is_tight),
      is_unaided: own.any(win => win.is_unaided),
    })

    expect logbook.best_at(floe) == best
  }
}

test "the game carries on from the first floe that isn't won, or starts over once all are" {
  var logbook = Logbook {}
  score = Score { breaths: 1, is_tight: false, is_unaided: false }
  logbook.record(:shelf, score)
  for (won, next) in [
    (Floe.dawn, Floe.noon),
    (:noon, :squall),
    (:dusk, :squall),
    (:squall, :aurora),
    (:aurora, :nursery),
    (:nursery, :sleeper),
    (:sleeper, :hush),
    (:hush, :dawn),
  ] {
    logbook.record(won, score)
    expect logbook.first_unwon() == next
  }
}
