import ./helpers { played }

// With two floes, a choice is often of the one that she's already at.
type Press = dive | show_me | surface | choose_dawn | choose_squall | rings(Bool)
type Act = press(Press) | play_a_second | win | idle_until_it_ends
type Acts = List<Act> where it.size <= 14

fn press(edit session: Session, pressed: Press) {
  match pressed {
    :dive => session.start_dive()
    :show_me => session.start_demo()
    :surface => session.come_up()
    :choose_dawn => session.choose(:dawn)
    :choose_squall => session.choose(:squall)
    :rings(is_on) => session.set_rings(is_on)
  }
}

// What someone who only watches the screen would count.
data Tally { breaths: Int = 0, has_won: Bool = false, has_seen_rings: Bool = false }

fn watch_tick(edit session: Session, edit tally: Tally, is_trying: Bool) {
  dive = session.hunt.dive
  was_under = dive.orca.depth > 0
  controls = if is_trying {
    plan_for(dive.floe).controls(dive)
  } else {
    Controls { x: 9_000, depth: 900 }
  }

  session.step(controls)
  if session.is_demo() { return }
  if was_under and session.hunt.dive.orca.depth == 0 { tally.breaths += 1 }
  if session.hunt.dive.is_won() { tally.has_won = true }
  if session.has_rings { tally.has_seen_rings = true }
}

test "whatever is pressed, the count is her surfacings since the floe was chosen or won" (
  acts: Acts,
) {
  var session = Session(:dawn), tally = Tally {}
  for act in acts {
    floe = session.hunt.dive.floe
    was_diving = session.phase == :diving
    match act {
      :press(pressed) => press(edit session, pressed)
      :play_a_second => for _ in 0..200 {
        if session.phase == :diving { watch_tick(edit session, edit tally, true) }
      }
      :win | :idle_until_it_ends => while session.phase == :diving {
        watch_tick(edit session, edit tally, act == :win)
      }
    }

    is_new_dive = act == :press(:dive) and not was_diving
    if session.hunt.dive.floe != floe or (is_new_dive and tally.has_won) { tally = Tally {} }
    if is_new_dive { tally.has_seen_rings = false }

    expect (session.set_aside else session.hunt).breaths == tally.breaths
    is_scored = tally.has_won and not session.is_demo()
    breaths_in_all = tally.breaths + if session.hunt.dive.orca.depth > 0 { 1 } else { 0 }
    expect session.score.map(score => (score.breaths, score.is_unaided))
      == if is_scored { some((breaths_in_all, not tally.has_seen_rings)) } else { none }
  }
}

test "a crate that falls while she's still under is scored with the breath that she then takes" {
  var session = Session(:dawn)
  session.start_dive()
  while session.hunt.dive.sea.waves.size < 2 or session.hunt.dive.activity != :swimming {
    session.step(plan_for(:dawn).controls(session.hunt.dive))
  }

  // A late chop keeps the set open until the first two waves have done their work.
  while not session.hunt.dive.is_won() {
    session.step(Controls { x: 9_000, depth: 7_800, is_pushing: session.hunt.dive.now > 12_000 })
  }

  score = Score { breaths: 1, is_tight: false, is_unaided: false }
  expect session.hunt.breaths == 0 and session.score == score
  while session.phase == :diving { session.step(Controls { x: 9_000, depth: 7_800 }) }

  expect session.hunt.breaths == 1 and session.score == score
}

test "a demo is the coach's dive, whatever the player does" {
  var session = Session(:squall)
  session.start_demo()
  while session.phase == :diving {
    session.come_up()
    session.step(Controls { x: 0, depth: -1_000, is_pushing: true })
  }

  expect session.hunt.dive == played(:squall, plan_for(:squall)) and session.score is none
}
