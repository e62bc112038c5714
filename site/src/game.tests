import random
import test_tabs { BrowserTab, becomes_true, css, wait }
import ./helpers {
  bests, count_stars, counts, dive_button, end_dive, hold_key, lose_dive, make_runs, open_at,
  open_game, pick, play_runs, point_to, raise_ripple, raise_winning_set, skip_demo, text_of,
  win_first_floe,
}
import ./rules/helpers as rules {
  Run, slow_trio, spares_the_pup, tips_the_pup_first, tips_the_pup_last,
}
import ./rules/lane { Lane }
import ./words { in_breaths }

with test_tabs

// What a player does between two readings of the count.
type Turn =
  | lose
  | win
  | demo
  | go_to(Floe)
  | leave_a_demo_for(Floe)
  | surface_and_go_to(Floe)
  | dive_and_go_to(Floe)
  | reload
  | dive_and_reload
  | dive_and_start_over

fn take_turn(tab: BrowserTab, turn: Turn) {
  if turn is :surface_and_go_to(_) | :dive_and_go_to(_) | :dive_and_reload {
    tab.click(dive_button(tab))
  }

  match turn {
    :lose => lose_dive(tab)
    :win => {
      tab.focus(dive_button(tab))
      win_first_floe(tab)
    }
    :demo => skip_demo(tab)
    :go_to(floe) | :dive_and_go_to(floe) => pick(tab, floe)
    :leave_a_demo_for(floe) => {
      tab.click("Show me")
      pick(tab, floe)
    }
    :surface_and_go_to(floe) => {
      tab.click("Surface")
      pick(tab, floe)
    }
    :reload | :dive_and_reload => tab.reload()
    :dive_and_start_over => for _ in 0..2 { tab.press("r") }
  }
}

fn take_turns(turns: [(Turn, Str)]) {
  tab = open_game()
  for (turn, wanted) in turns {
    take_turn(tab, turn)
    expect (turn, counts(tab)) == (turn, wanted)
  }
}

test "breaths carry on through demos until a win, and the fewest are kept" {
  set_time_limit(120s)
  take_turns([
    (:demo, "Demo"),
    (:lose, "1 breath"),
    (:demo, "Demo"),
    (:go_to(:dawn), "Demo"),
    (:lose, "2 breaths"),
    (:go_to(:dawn), "2 breaths"),
    (:win, "3 breaths, best 3 breaths"),
    (:lose, "1 breath, best 3 breaths"),
    (:demo, "Demo, best 3 breaths"),
    (:win, "2 breaths, best 2 breaths"),
    (:lose, "1 breath, best 2 breaths"),
    (:lose, "2 breaths, best 2 breaths"),
    (:win, "3 breaths, best 2 breaths"),
    (:reload, "0 breaths, best 2 breaths"),
  ])
}

test "another floe gets none of the last one's breaths, however it's left" {
  set_time_limit(120s)
  take_turns([
    (:lose, "1 breath"),
    (:leave_a_demo_for(:noon), "0 breaths"),
    (:lose, "1 breath"),
    (:surface_and_go_to(:shelf), "0 breaths"),
    (:lose, "1 breath"),
    (:demo, "Demo"),
    (:go_to(:dawn), "1 breath"),
    (:win, "2 breaths, best 2 breaths"),
    (:go_to(:noon), "2 breaths, best 2 breaths"),
    (:demo, "Demo, best 2 breaths"),
  ])
}

test "a win goes in the logbook at its own floe" {
  tab = open_at(:noon)
  lose_dive(tab)
  tab.focus("Dive again")
  raise_ripple(tab)

  // From 20 m, a roller is on time 5.2 s into the dive, and a swell 8.4 s in.
  for (depth, pause) in [(11.4, 2_900ms), (18.6, 1_900ms)] {
    point_to(tab, 20.0, depth)
    wait(pause)
    hold_key(tab, "space", 1_300ms)
  }

  end_dive(tab)
  expect bests(tab) == ["", "2 breaths", "", "", "", "", "", "", ""]
}

test "two tabs that win side by side count their own breaths, and both add to the logbook" {
  set_time_limit(120s)
  aided = open_game()
  unaided = open_game()
  lose_dive(unaided)
  unaided.click("Timing rings")
  unaided.focus("Dive again")
  unaided.press("enter")

  // One tab is paused in the middle of a dive while the other wins.
  unaided.click("Floes")
  win_first_floe(aided)
  unaided.click("Close")
  end_dive(unaided)
  unaided.focus("Dive again")
  win_first_floe(unaided)
  expect counts(aided) == "1 breath, best 1 breath"
  expect counts(unaided) == "3 breaths, best 1 breath"
  expect count_stars(aided) == 3
}

// The other tests run at ten frames a second, where a frame is a whole number of ticks.
test "the dive and its replay keep real time, at any screen's frame rate" {
  set_time_limit(120s)
  tab = open_game()
  tab.set_frame_rate(each(60, 144))
  tab.click("Dive")
  wait(1s)
  expect text_of(tab, ".air span") == "29.0 s"
  end_dive(tab)
  wait(1s)
  expect text_of(tab, ".readout span") == "1.0 s | Tilt 0°"
}

test "each floe keeps its breaths through a reload and a visit elsewhere, until it's won" {
  set_time_limit(120s)
  take_turns([
    (:lose, "1 breath"),
    (:lose, "2 breaths"),
    (:reload, "2 breaths"),
    (:surface_and_go_to(:noon), "0 breaths"),
    (:lose, "1 breath"),
    (:go_to(:dawn), "3 breaths"),
    (:demo, "Demo"),
    (:win, "4 breaths, best 4 breaths"),
    (:go_to(:noon), "1 breath, best 4 breaths"),
    (:go_to(:dawn), "0 breaths, best 4 breaths"),
  ])
}

test "a reload adds no breath while she's under, and ends the hunt once the crate has fallen" {
  set_time_limit(120s)
  tab = open_game()
  lose_dive(tab)
  tab.click("Dive again")
  wait(1s)
  tab.reload()
  expect counts(tab) == "1 breath"

  tab.set_frame_rate(10)
  wait(200ms)
  tab.focus("Dive")
  raise_winning_set(tab)
  expect becomes_true(15s, () => text_of(tab, ".hint") == "Overboard!")
  tab.reload()
  pick(tab, :dawn)
  expect counts(tab) == "0 breaths, best 2 breaths"
}

test "a breath is saved as she surfaces, before her waves have landed" {
  tab = open_game()
  raise_ripple(tab)
  tab.click("Surface")
  wait(2s)
  expect text_of(tab, ".hint") == "The set is on its way."
  tab.reload()
  expect counts(tab) == "1 breath"
}

test "a logbook from before counts were saved keeps its stars, and has no breaths at any floe" {
  tab = open_game()
  dawn = `"dawn":{"breaths":2,"is_tight":true,"is_unaided":false}`
  dusk = `"dusk":{"breaths":7,"is_tight":true,"is_unaided":true}`
  tab.store(:local, "logbook", `{"scores":{` + "{dawn},{dusk}" + `}}`)
  tab.reload()
  for floe in Floe.all {
    pick(tab, floe)
    expect counts(tab) == "0 breaths, best 2 breaths, best 7 breaths"
  }

  expect count_stars(tab) == 5
}

test "if a count can't be saved, the player is told, and it lasts while the page is open" {
  tab = open_game()
  tab.set_storage_full(true)
  warning = "Your changes couldn't be saved on this device."
  expect not tab.has_text(css("body"), warning)
  lose_dive(tab)
  expect tab.has_text(css("body"), warning)
  for floe in [Floe.noon, :dawn] { pick(tab, floe) }

  expect counts(tab) == "1 breath"
}

test "a count that can't be read starts again from none" {
  tab = open_game()
  tab.store(:local, "breaths/dawn", each("-3", "many"))
  tab.reload()
  lose_dive(tab)
  expect counts(tab) == "1 breath"
}

// Where a tab is, and the count that it should have.
data Visit { floe: Floe = :dawn, breaths: Int = 0 }

// A model of the counts, for the turns that the walks below take.
fn count_turn(turn: Turn, edit visit: Visit, edit saved: Map<Floe, Int>) {
  if turn is :lose | :dive_and_go_to(_) | :dive_and_start_over {
    visit.breaths += if turn == :dive_and_start_over { 2 } else { 1 }
    saved[visit.floe] = visit.breaths
  }

  arrival: Floe = match turn {
    :go_to(floe) | :dive_and_go_to(floe) if floe != visit.floe => floe
    :reload | :dive_and_reload => :dawn
    else => return
  }

  visit = Visit { floe: arrival, breaths: saved.get(arrival) else 0 }
}

// A page is slow to open, so this takes a few long walks, each of which goes to every floe.
test "whatever two tabs do, each floe has the count that was last saved there" {
  set_time_limit(120s)
  var turns: List<Turn> =
    Floe.all.flat_map(floe => [Turn.go_to(floe), :dive_and_go_to(floe), :lose])

  turns += [Turn.demo, :demo, :reload, :reload, :dive_and_reload, :dive_and_reload]
  turns += [Turn.dive_and_start_over, :dive_and_start_over]
  var rng = random.new(each(1, 2, 3))
  rng.shuffle(edit turns)

  tabs = [open_game(), open_game()]
  var visits = [Visit {}, Visit {}], saved = Map<Floe, Int>()
  for turn in turns {
    acting = rng.below(2)

    // A demo's own card has no Show me.
    if turn != :demo or tabs[acting].is_visible("Show me") { take_turn(tabs[acting], turn) }

    // Starting over leaves her under, and so does choosing the floe that she's at.
    if tabs[acting].is_visible("Surface") { end_dive(tabs[acting]) }
    count_turn(turn, edit visits[acting], edit saved)
    for i, tab in tabs {
      wanted = if tab.is_visible("Your turn") { "Demo" } else { in_breaths(visits[i].breaths) }
      expect text_of(tab, ".breaths") == wanted
    }
  }

  later = open_game()
  for floe in Floe.all {
    pick(later, floe)
    expect (floe, text_of(later, ".breaths")) == (floe, in_breaths(saved.get(floe) else 0))
  }
}

test "a win at the nursery is neither announced nor saved until the waves have passed the pup" {
  set_time_limit(120s)

  // The crate falls at 14.1 s, and the swell has passed at 16.0 s.
  (time, hint, stars, saved) = each(
    (15_000, "Will the pup stay on?", 0, "1 breath"),
    (17_000, "Overboard!", 2, "0 breaths, best 1 breath"),
  )

  tab = open_at(:nursery)
  wait(Duration.from_ms(time - make_runs(tab, spares_the_pup)))
  expect text_of(tab, ".hint") == hint
  tab.reload()
  pick(tab, :nursery)
  expect counts(tab) == saved
  expect count_stars(tab) == stars
}

test "a dive that tips the pup earns nothing, and its breath counts toward the next" {
  set_time_limit(120s)
  tab = open_at(:nursery)
  play_runs(tab, tips_the_pup_first)
  expect counts(tab) == "1 breath"
  play_runs(tab, spares_the_pup)
  expect text_of(tab, "h2") == "The fish are hers in 2 breaths"
}

test "a pup that falls after the crate loses the dive, even if the player has left by then" {
  set_time_limit(120s)
  tab = open_at(:nursery)

  // The crate falls at 14.3 s, and the pup at 17.1 s.
  wait(Duration.from_ms(15_000 - make_runs(tab, tips_the_pup_last)))
  expect text_of(tab, ".hint") == "Will the pup stay on?"
  if each("stays", "leaves") == "stays" {
    wait(2_500ms)
    expect text_of(tab, ".hint") == "The pup is in the water."
    tab.click("Skip ahead")
    expect counts(tab) == "1 breath"
  }

  for floe in [Floe.dawn, :nursery] { pick(tab, floe) }

  expect counts(tab) == "1 breath"
}

// All five lanes at Light sleeper are the most work to judge, since each of their 81 mixes loses.
test "the card of a loss gives its advice" {
  set_time_limit(120s)
  five: List<Run> = slow_trio + [(Lane.surge, 12_000, 11_200), (Lane.swell, 12_000, 13_000)]

  (floe, runs, advice) = each(
    (Floe.sleeper, five, "Even on time, these waves tip the pup. Try other lanes."),
    (Floe.aurora, five[..4].list(), "These lanes can win, but only just. Others leave more room."),
  )

  tab = open_at(floe)
  play_runs(tab, runs)
  expect tab.count(css(".raised")) == runs.size and text_of(tab, ".advice") == advice
}
