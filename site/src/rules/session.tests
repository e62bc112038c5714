import ./coach { Plan }
import ./helpers { played }

// With three floes, a choice is often of the one that she's already at.
type Press = dive | show_me | surface | choose_dawn | choose_squall | choose_nursery | rings(Bool)
type Act = press(Press) | reload | play_a_second | win | send_long_waves | idle_until_it_ends
type Acts = List<Act> where it.size <= 14

type Counts = Map<Floe, Breaths>

fn count_at(counts: Counts, floe: Floe) -> Breaths { counts.get(floe) else 0 }

fn press(edit session: Session, pressed: Press, saved: Counts) {
  match pressed {
    :dive => session.start_dive()
    :show_me => session.start_demo()
    :surface => session.come_up()
    :choose_dawn => session.choose(:dawn, count_at(saved, :dawn))
    :choose_squall => session.choose(:squall, count_at(saved, :squall))
    :choose_nursery => session.choose(:nursery, count_at(saved, :nursery))
    :rings(is_on) => session.set_rings(is_on)
  }
}

// What someone who only watches the screen would count.
data Tally { breaths: Counts = Map(), has_won: Bool = false, has_seen_rings: Bool = false }

// The crate is off, any pup is on, and each wave's tail is past the pup's ice.
fn looks_won(dive: Dive) -> Bool {
  if dive.crate.offset.abs() <= dive.floe.width / 2 { return false }
  pup = dive.floe.pup_place else return true
  tails = dive.sea.waves.map(wave => wave.crest_at(dive.now) - wave.lane.length * 866 / 1_000)
  dive.pup is some(track) and track.offset.abs() <= 2_000 and tails.all(tail => tail >= pup + 2_000)
}

// At the nursery, these tip the crate as well.
const tips_a_pup = Plan { start: 20_000, lanes: [:surge, :swell] }

fn watch_tick(edit session: Session, edit saved: Counts, edit tally: Tally, act: Act) {
  dive = session.hunt.dive
  was_under = dive.orca.depth > 0
  controls = match act {
    :idle_until_it_ends => Controls { x: 9_000, depth: 900 }
    :send_long_waves => tips_a_pup.controls(dive)
    else => plan_for(dive.floe).controls(dive)
  }

  if session.step(controls) is some(count) { saved[dive.floe] = count }
  if session.is_demo() { return }
  if was_under and session.hunt.dive.orca.depth == 0 {
    tally.breaths.get_or_insert(dive.floe, 0) += 1
  }

  if looks_won(session.hunt.dive) { tally.has_won = true }
  if session.has_rings { tally.has_seen_rings = true }
}

test "whatever is pressed, each floe's count is her surfacings there since it was won" (
  acts: Acts,
) {
  var session = Session(:dawn, 0), saved: Counts = Map(), tally = Tally {}
  for act in acts {
    floe = session.hunt.dive.floe
    was_diving = session.phase == :diving
    match act {
      :press(pressed) => press(edit session, pressed, saved)
      :reload => session = Session(:dawn, count_at(saved, :dawn))
      :play_a_second => for _ in 0..200 {
        if session.phase == :diving { watch_tick(edit session, edit saved, edit tally, act) }
      }
      :win | :send_long_waves | :idle_until_it_ends => while session.phase == :diving {
        watch_tick(edit session, edit saved, edit tally, act)
      }
    }

    is_new_dive = act == :press(:dive) and not was_diving
    if tally.has_won and (is_new_dive or act == :reload or session.hunt.dive.floe != floe) {
      tally.breaths[floe] = 0
      tally.has_won = false
    }

    if is_new_dive { tally.has_seen_rings = false }

    here = session.hunt.dive.floe
    for other in Floe.all {
      is_won = other == here and tally.has_won
      expect count_at(saved, other) == if is_won { 0 } else { count_at(tally.breaths, other) }
    }

    breaths = count_at(tally.breaths, here)
    expect (session.set_aside else session.hunt).breaths == breaths
    is_scored = tally.has_won and not session.is_demo()
    breaths_in_all = breaths + if session.hunt.dive.orca.depth > 0 { 1 } else { 0 }
    expect session.score.map(score => (score.breaths, score.is_unaided))
      == if is_scored { some((breaths_in_all, not tally.has_seen_rings)) } else { none }
  }
}

test "a crate that falls while she's still under is scored with the breath that she then takes" {
  var session = Session(:dawn, 2), saved = List<Breaths?>()
  session.start_dive()
  while session.hunt.dive.sea.waves.size < 2 or session.hunt.dive.activity != :swimming {
    saved.push(session.step(plan_for(:dawn).controls(session.hunt.dive)))
  }

  // A late chop keeps the set open until the first two waves have done their work.
  while not session.hunt.dive.is_won() {
    is_pushing = session.hunt.dive.now > 12_000
    saved.push(session.step(Controls { x: 9_000, depth: 7_800, is_pushing }))
  }

  score = Score { breaths: 3, is_tight: false, is_unaided: false }
  expect session.hunt.breaths == 2 and session.score == score
  while session.phase == :diving {
    saved.push(session.step(Controls { x: 9_000, depth: 7_800 }))
  }

  expect session.hunt.breaths == 3 and session.score == score

  // That breath isn't carried into the next hunt.
  expect saved.filter_map(count => count) == [0]
}

test "a demo is the coach's dive, whatever the player does" {
  var session = Session(:squall, 0)
  session.start_demo()
  while session.phase == :diving {
    session.come_up()
    expect session.step(Controls { x: 0, depth: -1_000, is_pushing: true }) is none
  }

  expect session.hunt.dive == played(:squall, plan_for(:squall)) and session.score is none
}
