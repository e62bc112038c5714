// How her breaths are counted, and kept at each floe.
import random
import test_tabs { BrowserTab, becomes_true, css, wait }
import ./helpers {
  counts, dive_button, end_dive, hold_key, is_orca_at, lose_dive, open_at, open_game, pick,
  point_to, raise_ripple, raise_winning_set, skip_demo, text_of, win_first_floe,
}
import ./words { in_breaths }

with test_tabs

test "each way of surfacing counts one breath" {
  tab = open_game()
  tab.click("Dive")
  wait(1s)
  expect text_of(tab, ".breaths") == "0 breaths"
  tab.press("up")
  tab.press("up")
  wait(3s)
  expect text_of(tab, ".breaths") == "1 breath"

  tab.click("Dive again")
  point_to(tab, 20.0, 8.0)
  wait(1s)
  point_to(tab, 20.0, -3.0)
  wait(3s)
  expect text_of(tab, ".breaths") == "2 breaths"

  tab.click("Dive again")
  wait(1s)
  end_dive(tab)
  expect text_of(tab, ".breaths") == "3 breaths"
}

test "she comes up by herself when her air runs out, and that's one breath" {
  tab = open_at(:squall)
  tab.click("Dive")
  point_to(tab, 20.0, 18.6)
  wait(8s)
  expect text_of(tab, ".hint") == "Nothing can catch a wave from this deep. Start higher up."
  wait(1_500ms)
  expect text_of(tab, ".hint") == "Out of air!" and text_of(tab, ".air span") == "0.0 s"
  hold_key(tab, "space", 4s)
  expect text_of(tab, ".breaths") == "1 breath"
  expect text_of(tab, ".summary").starts_with("She came up without raising a wave.")
}

test "from under the big pan, she surfaces beside it with one breath, and the replay opens" {
  set_time_limit(120s)
  tab = open_at(:dusk)
  tab.click("Dive")
  (place, lookout) = each((72.0, 58.5), (75.0, 82.5))
  point_to(tab, place, 6.0)
  wait(6s)
  expect is_orca_at(tab, place, 6.0)

  if place == 72.0 { point_to(tab, place, -3.0) } else { tab.click("Surface") }
  wait(4s)
  expect text_of(tab, ".breaths") == "1 breath" and text_of(tab, "h2") == "The crate held on"
  tab.press_in("Replay time", "end")
  wait(200ms)
  expect is_orca_at(tab, lookout, -0.4) and not is_orca_at(tab, place, -0.4)
}

test "from under the pup, she surfaces beside its floe with one breath" {
  set_time_limit(120s)
  tab = open_at(:nursery)
  tab.click("Dive")
  point_to(tab, 56.0, 6.0)
  wait(5s)
  expect is_orca_at(tab, 56.0, 6.0)

  // She stopped just short of its middle, so the left is the nearer side.
  point_to(tab, 56.0, -3.0)
  wait(4s)
  expect text_of(tab, ".breaths") == "1 breath" and text_of(tab, "h2") == "The crate held on"
  tab.press_in("Replay time", "end")
  wait(200ms)
  expect is_orca_at(tab, 46.5, -0.4) and not is_orca_at(tab, 56.0, -0.4)
}

test "playing a floe again after a win counts her breaths from none" {
  tab = open_game()
  win_first_floe(tab)
  tab.click("Play again")
  expect text_of(tab, ".breaths") == "0 breaths"
}

// What a player does between two readings of the count.
type Turn =
  | lose
  | win
  | demo
  | go_to(Floe)
  | leave_a_demo_for(Floe)
  | surface_and_go_to(Floe)
  | dive_and_go_to(Floe)
  | reload
  | dive_and_reload
  | dive_and_start_over

fn take_turn(tab: BrowserTab, turn: Turn) {
  if turn is :surface_and_go_to(_) | :dive_and_go_to(_) | :dive_and_reload {
    tab.click(dive_button(tab))
  }

  match turn {
    :lose => lose_dive(tab)
    :win => {
      tab.focus(dive_button(tab))
      win_first_floe(tab)
    }
    :demo => skip_demo(tab)
    :go_to(floe) | :dive_and_go_to(floe) => pick(tab, floe)
    :leave_a_demo_for(floe) => {
      tab.click("Show me")
      pick(tab, floe)
    }
    :surface_and_go_to(floe) => {
      tab.click("Surface")
      pick(tab, floe)
    }
    :reload | :dive_and_reload => tab.reload()
    :dive_and_start_over => for _ in 0..2 { tab.press("r") }
  }
}

fn take_turns(turns: [(Turn, Str)]) {
  tab = open_game()
  for (turn, wanted) in turns {
    take_turn(tab, turn)
    expect (turn, counts(tab)) == (turn, wanted)
  }
}

test "breaths carry on through demos until a win, and the fewest are kept" {
  set_time_limit(120s)
  take_turns([
    (:demo, "Demo"),
    (:lose, "1 breath"),
    (:demo, "Demo"),
    (:go_to(:dawn), "Demo"),
    (:lose, "2 breaths"),
    (:go_to(:dawn), "2 breaths"),
    (:win, "3 breaths, best 3 breaths"),
    (:lose, "1 breath, best 3 breaths"),
    (:demo, "Demo, best 3 breaths"),
    (:win, "2 breaths, best 2 breaths"),
    (:lose, "1 breath, best 2 breaths"),
    (:lose, "2 breaths, best 2 breaths"),
    (:win, "3 breaths, best 2 breaths"),
    (:reload, "0 breaths, best 2 breaths"),
  ])
}

test "another floe gets none of the last one's breaths, however it's left" {
  set_time_limit(120s)
  take_turns([
    (:lose, "1 breath"),
    (:leave_a_demo_for(:noon), "0 breaths"),
    (:lose, "1 breath"),
    (:surface_and_go_to(:shelf), "0 breaths"),
    (:lose, "1 breath"),
    (:demo, "Demo"),
    (:go_to(:dawn), "1 breath"),
    (:win, "2 breaths, best 2 breaths"),
    (:go_to(:noon), "2 breaths, best 2 breaths"),
    (:demo, "Demo, best 2 breaths"),
  ])
}

test "each floe keeps its breaths through a reload and a visit elsewhere, until it's won" {
  set_time_limit(120s)
  take_turns([
    (:lose, "1 breath"),
    (:lose, "2 breaths"),
    (:reload, "2 breaths"),
    (:surface_and_go_to(:noon), "0 breaths"),
    (:lose, "1 breath"),
    (:go_to(:dawn), "3 breaths"),
    (:demo, "Demo"),
    (:win, "4 breaths, best 4 breaths"),
    (:go_to(:noon), "1 breath, best 4 breaths"),
    (:go_to(:dawn), "0 breaths, best 4 breaths"),
  ])
}

test "a reload adds no breath while she's under, and ends the hunt once the crate has fallen" {
  set_time_limit(120s)
  tab = open_game()
  lose_dive(tab)
  tab.click("Dive again")
  wait(1s)
  tab.reload()
  expect counts(tab) == "1 breath"

  tab.set_frame_rate(10)
  wait(200ms)
  tab.focus("Dive")
  raise_winning_set(tab)
  expect becomes_true(15s, () => text_of(tab, ".hint") == "Overboard!")
  tab.reload()
  pick(tab, :dawn)
  expect counts(tab) == "0 breaths, best 2 breaths"
}

test "a breath is saved as she surfaces, before her waves have landed" {
  tab = open_game()
  raise_ripple(tab)
  tab.click("Surface")
  wait(2s)
  expect text_of(tab, ".hint") == "The set is on its way."
  tab.reload()
  expect counts(tab) == "1 breath"
}

test "if a count can't be saved, the player is told, and it lasts while the page is open" {
  tab = open_game()
  tab.set_storage_full(true)
  warning = "Your changes couldn't be saved on this device."
  expect not tab.has_text(css("body"), warning)
  lose_dive(tab)
  expect tab.has_text(css("body"), warning)
  for floe in [Floe.noon, :dawn] { pick(tab, floe) }

  expect counts(tab) == "1 breath"
}

test "a count that can't be read starts again from none" {
  tab = open_game()
  tab.store(:local, "breaths/dawn", each("-3", "many"))
  tab.reload()
  lose_dive(tab)
  expect counts(tab) == "1 breath"
}

// Where a tab is, and the count that it should have.
data Visit { floe: Floe = :dawn, breaths: Int = 0 }

// A model of the counts, for the turns that the walks below take.
fn count_turn(turn: Turn, edit visit: Visit, edit saved: Map<Floe, Int>) {
  if turn is :lose | :dive_and_go_to(_) | :dive_and_start_over {
    visit.breaths += if turn == :dive_and_start_over { 2 } else { 1 }
    saved[visit.floe] = visit.breaths
  }

  arrival: Floe = match turn {
    :go_to(floe) | :dive_and_go_to(floe) if floe != visit.floe => floe
    :reload | :dive_and_reload => :dawn
    else => return
  }

  visit = Visit { floe: arrival, breaths: saved.get(arrival) else 0 }
}

// A page is slow to open, so this takes a few long walks, each of which goes to every floe.
test "whatever two tabs do, each floe has the count that was last saved there" {
  set_time_limit(120s)
  var turns: List<Turn> =
    Floe.all.flat_map(floe => [Turn.go_to(floe), :dive_and_go_to(floe), :lose])

  turns += [Turn.demo, :demo, :reload, :reload, :dive_and_reload, :dive_and_reload]
  turns += [Turn.dive_and_start_over, :dive_and_start_over]
  var rng = random.new(each(1, 2, 3))
  rng.shuffle(edit turns)

  tabs = [open_game(), open_game()]
  var visits = [Visit {}, Visit {}], saved = Map<Floe, Int>()
  for turn in turns {
    acting = rng.below(2)

    // A demo's own card has no Show me.
    if turn != :demo or tabs[acting].is_visible("Show me") { take_turn(tabs[acting], turn) }

    // Starting over leaves her under, and so does choosing the floe that she's at.
    if tabs[acting].is_visible("Surface") { end_dive(tabs[acting]) }
    count_turn(turn, edit visits[acting], edit saved)
    for i, tab in tabs {
      wanted = if tab.is_visible("Your turn") { "Demo" } else { in_breaths(visits[i].breaths) }
      expect text_of(tab, ".breaths") == wanted
    }
  }

  later = open_game()
  for floe in Floe.all {
    pick(later, floe)
    expect (floe, text_of(later, ".breaths")) == (floe, in_breaths(saved.get(floe) else 0))
  }
}
