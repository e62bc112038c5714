import random
import test_tabs { BrowserTab, becomes_true, css, wait }
import ./helpers {
  hold_key, make_runs, open_game, pick, point_to, raise_ripple, text_of, win_first_floe,
}
import ./rules/floe { Floe }
import ./rules/helpers as rules {
  Run, slow_trio, spares_the_pup, tips_the_pup_first, tips_the_pup_last,
}
import ./rules/lane { Lane }
import ./words { in_breaths }

with test_tabs

type Turn =
  | lose
  | win
  | demo
  | leave_a_demo_for(Floe)
  | leave_a_dive_for(Floe)
  | go_to(Floe)
  | reload

fn take_turn(tab: BrowserTab, turn: Turn) {
  // After a win, the card's first button is for the next floe.
  dive_button = if tab.is_visible("Play again") { "Play again" } else { css(".notice .primary") }
  match turn {
    :lose => for button in [dive_button, "Surface", "Skip ahead"] { tab.click(button) }
    :win => {
      tab.focus(dive_button)
      win_first_floe(tab)
    }
    :demo => for button in ["Show me", "Skip ahead"] { tab.click(button) }
    :leave_a_demo_for(floe) => {
      tab.click("Show me")
      pick(tab, floe)
    }
    :leave_a_dive_for(floe) => {
      for button in [dive_button, "Surface"] { tab.click(button) }

      pick(tab, floe)
    }
    :go_to(floe) => pick(tab, floe)
    :reload => tab.reload()
  }
}

// The count in the header, and then the best at each floe that has been won.
fn counts(tab: BrowserTab) -> Text {
  header = text_of(tab, ".breaths")
  tab.click("Floes")
  bests = tab.texts(css(".best")).filter(best => not best.is_empty())
  tab.click("Close")
  ([header] + bests).join(", best ")
}

fn take_turns(turns: [(Turn, Str)]) {
  tab = open_game()
  for (turn, wanted) in turns {
    take_turn(tab, turn)
    expect (turn, counts(tab)) == (turn, wanted)
  }
}

test "breaths carry on through demos until a win, and the fewest are kept" {
  set_time_limit(120s)
  take_turns([
    (:demo, "Demo"),
    (:lose, "1 breath"),
    (:demo, "Demo"),
    (:go_to(:dawn), "Demo"),
    (:lose, "2 breaths"),
    (:go_to(:dawn), "2 breaths"),
    (:win, "3 breaths, best 3 breaths"),
    (:lose, "1 breath, best 3 breaths"),
    (:demo, "Demo, best 3 breaths"),
    (:win, "2 breaths, best 2 breaths"),
    (:lose, "1 breath, best 2 breaths"),
    (:lose, "2 breaths, best 2 breaths"),
    (:win, "3 breaths, best 2 breaths"),
    (:reload, "0 breaths, best 2 breaths"),
  ])
}

test "another floe gets none of the last one's breaths, however it's left" {
  set_time_limit(120s)
  take_turns([
    (:lose, "1 breath"),
    (:leave_a_demo_for(:noon), "0 breaths"),
    (:lose, "1 breath"),
    (:leave_a_dive_for(:shelf), "0 breaths"),
    (:lose, "1 breath"),
    (:demo, "Demo"),
    (:go_to(:dawn), "1 breath"),
    (:win, "2 breaths, best 2 breaths"),
    (:go_to(:noon), "2 breaths, best 2 breaths"),
    (:demo, "Demo, best 2 breaths"),
  ])
}

test "a win goes in the logbook at its own floe" {
  tab = open_game()
  pick(tab, :noon)
  take_turn(tab, :lose)
  tab.focus("Dive again")
  raise_ripple(tab)

  // From 20 m, a roller is on time 5.2 s into the dive, and a swell 8.4 s in.
  for (depth, pause) in [(11.4, 2_900ms), (18.6, 1_900ms)] {
    point_to(tab, 20.0, depth)
    wait(pause)
    hold_key(tab, "space", 1_300ms)
  }

  for button in ["Surface", "Skip ahead", "Floes"] { tab.click(button) }

  expect tab.texts(css(".best")) == ["", "2 breaths", "", "", "", "", "", "", ""]
}

test "two tabs that win side by side count their own breaths, and both add to the logbook" {
  set_time_limit(120s)
  aided = open_game()
  unaided = open_game()
  take_turn(unaided, :lose)
  unaided.click("Timing rings")
  unaided.focus("Dive again")
  unaided.press("enter")

  // One tab is paused in the middle of a dive while the other wins.
  unaided.click("Floes")
  win_first_floe(aided)
  unaided.click("Close")
  for button in ["Surface", "Skip ahead"] { unaided.click(button) }

  take_turn(unaided, :win)
  expect counts(aided) == "1 breath, best 1 breath"
  expect counts(unaided) == "3 breaths, best 1 breath"
  aided.click("Floes")
  expect aided.count(css(".best .earned")) == 3
}

// The other tests run at ten frames a second, where a frame is a whole number of ticks.
test "the dive and its replay keep real time, at any screen's frame rate" {
  set_time_limit(120s)
  tab = open_game()
  tab.set_frame_rate(each(60, 144))
  tab.click("Dive")
  wait(1s)
  expect text_of(tab, ".air span") == "29.0 s"
  for button in ["Surface", "Skip ahead"] { tab.click(button) }

  wait(1s)
  expect text_of(tab, ".readout span") == "1.0 s | Tilt 0°"
}

test "each floe keeps its breaths through a reload and a visit elsewhere, until it's won" {
  set_time_limit(120s)
  take_turns([
    (:lose, "1 breath"),
    (:lose, "2 breaths"),
    (:reload, "2 breaths"),
    (:leave_a_dive_for(:noon), "0 breaths"),
    (:lose, "1 breath"),
    (:go_to(:dawn), "3 breaths"),
    (:demo, "Demo"),
    (:win, "4 breaths, best 4 breaths"),
    (:go_to(:noon), "1 breath, best 4 breaths"),
    (:go_to(:dawn), "0 breaths, best 4 breaths"),
  ])
}

test "a reload adds no breath while she's under, and ends the hunt once the crate has fallen" {
  set_time_limit(120s)
  tab = open_game()
  take_turn(tab, :lose)
  tab.click("Dive again")
  wait(1s)
  tab.reload()
  expect counts(tab) == "1 breath"

  tab.set_frame_rate(10)
  wait(200ms)
  tab.focus("Dive")
  raise_ripple(tab)
  point_to(tab, 20.0, 11.4)
  wait(2_900ms)
  hold_key(tab, "space", 1_300ms)
  expect becomes_true(15s, () => text_of(tab, ".hint") == "Overboard!")
  tab.reload()
  pick(tab, :dawn)
  expect counts(tab) == "0 breaths, best 2 breaths"
}

test "a breath is saved as she surfaces, before her waves have landed" {
  tab = open_game()
  raise_ripple(tab)
  tab.click("Surface")
  wait(2s)
  expect text_of(tab, ".hint") == "The set is on its way."
  tab.reload()
  expect counts(tab) == "1 breath"
}

test "a logbook from before counts were saved keeps its stars, and has no breaths at any floe" {
  tab = open_game()
  dawn = `"dawn":{"breaths":2,"is_tight":true,"is_unaided":false}`
  dusk = `"dusk":{"breaths":7,"is_tight":true,"is_unaided":true}`
  tab.store(:local, "logbook", `{"scores":{` + "{dawn},{dusk}" + `}}`)
  tab.reload()
  for floe in Floe.all {
    pick(tab, floe)
    expect counts(tab) == "0 breaths, best 2 breaths, best 7 breaths"
  }

  tab.click("Floes")
  expect tab.count(css(".best .earned")) == 5
}

test "if a count can't be saved, the player is told, and it lasts while the page is open" {
  tab = open_game()
  tab.set_storage_full(true)
  warning = "Your changes couldn't be saved on this device."
  expect not tab.has_text(css("body"), warning)
  take_turn(tab, :lose)
  expect tab.has_text(css("body"), warning)
  for floe in [Floe.noon, :dawn] { pick(tab, floe) }

  expect counts(tab) == "1 breath"
}

test "a count that can't be read starts again from none" {
  tab = open_game()
  tab.store(:local, "breaths/dawn", each("-3", "many"))
  tab.reload()
  take_turn(tab, :lose)
  expect counts(tab) == "1 breath"
}

type Errand =
  | lose
  | demo
  | go_to(Floe)
  | dive_and_go_to(Floe)
  | reload
  | dive_and_reload
  | dive_and_start_over

// Where a tab is, and the count that it should have.
data Visit { floe: Floe = :dawn, breaths: Int = 0 }

fn run_errand(tab: BrowserTab, errand: Errand, edit visit: Visit, edit saved: Map<Floe, Int>) {
  if errand is :dive_and_go_to(_) | :dive_and_reload { tab.click(css(".notice .primary")) }
  match errand {
    :lose => take_turn(tab, :lose)
    :demo => if tab.is_visible("Show me") { take_turn(tab, :demo) }
    :go_to(floe) | :dive_and_go_to(floe) => pick(tab, floe)
    :reload | :dive_and_reload => tab.reload()
    :dive_and_start_over => for _ in 0..2 { tab.press("r") }
  }

  // Starting over leaves her under, and so does choosing the floe that she's at.
  if tab.is_visible("Surface") {
    for button in ["Surface", "Skip ahead"] { tab.click(button) }
  }

  if errand is :lose | :dive_and_go_to(_) | :dive_and_start_over {
    visit.breaths += if errand == :dive_and_start_over { 2 } else { 1 }
    saved[visit.floe] = visit.breaths
  }

  arrival: Floe = match errand {
    :go_to(floe) | :dive_and_go_to(floe) if floe != visit.floe => floe
    :reload | :dive_and_reload => :dawn
    else => return
  }

  visit = Visit { floe: arrival, breaths: saved.get(arrival) else 0 }
}

// A page is slow to open, so this takes a few long walks, each of which goes to every floe.
test "whatever two tabs do, each floe has the count that was last saved there" {
  set_time_limit(120s)
  var errands: List<Errand> =
    Floe.all.flat_map(floe => [Errand.go_to(floe), :dive_and_go_to(floe), :lose])

  errands += [Errand.demo, :demo, :reload, :reload, :dive_and_reload, :dive_and_reload]
  errands += [Errand.dive_and_start_over, :dive_and_start_over]
  var rng = random.new(each(1, 2, 3))
  rng.shuffle(edit errands)

  tabs = [open_game(), open_game()]
  var visits = [Visit {}, Visit {}], saved = Map<Floe, Int>()
  for errand in errands {
    acting = rng.below(2)
    run_errand(tabs[acting], errand, edit visits[acting], edit saved)
    for i, tab in tabs {
      wanted = if tab.is_visible("Your turn") { "Demo" } else { in_breaths(visits[i].breaths) }
      expect text_of(tab, ".breaths") == wanted
    }
  }

  later = open_game()
  for floe in Floe.all {
    pick(later, floe)
    expect (floe, text_of(later, ".breaths")) == (floe, in_breaths(saved.get(floe) else 0))
  }
}

fn open_nursery() -> BrowserTab {
  tab = open_game()
  pick(tab, :nursery)
  tab
}

test "a win at the nursery is neither announced nor saved until the waves have passed the pup" {
  set_time_limit(120s)

  // The crate falls at 14.1 s, and the swell has passed at 16.0 s.
  (time, hint, stars, saved) = each(
    (15_000, "Will the pup stay on?", 0, "1 breath"),
    (17_000, "Overboard!", 2, "0 breaths, best 1 breath"),
  )

  tab = open_nursery()
  wait(Duration.from_ms(time - make_runs(tab, spares_the_pup)))
  expect text_of(tab, ".hint") == hint
  tab.reload()
  pick(tab, :nursery)
  expect counts(tab) == saved
  tab.click("Floes")
  expect tab.count(css(".best .earned")) == stars
}

test "a dive that tips the pup earns nothing, and its breath counts toward the next" {
  set_time_limit(120s)
  tab = open_nursery()
  _ = make_runs(tab, tips_the_pup_first)
  tab.click("Skip ahead")
  expect counts(tab) == "1 breath"
  _ = make_runs(tab, spares_the_pup)
  tab.click("Skip ahead")
  expect text_of(tab, "h2") == "The fish are hers in 2 breaths"
}

test "a pup that falls after the crate loses the dive, even if the player has left by then" {
  set_time_limit(120s)
  tab = open_nursery()

  // The crate falls at 14.3 s, and the pup at 17.1 s.
  wait(Duration.from_ms(15_000 - make_runs(tab, tips_the_pup_last)))
  expect text_of(tab, ".hint") == "Will the pup stay on?"
  if each("stays", "leaves") == "stays" {
    wait(2_500ms)
    expect text_of(tab, ".hint") == "The pup is in the water."
    tab.click("Skip ahead")
    expect counts(tab) == "1 breath"
  }

  for floe in [Floe.dawn, :nursery] { pick(tab, floe) }

  expect counts(tab) == "1 breath"
}

// All five lanes at Light sleeper are the most work to judge, since each of their 81 mixes loses.
test "the card of a loss gives its advice" {
  set_time_limit(120s)
  five: List<Run> = slow_trio + [(Lane.surge, 12_000, 11_200), (Lane.swell, 12_000, 13_000)]

  (floe, runs, advice) = each(
    (Floe.sleeper, five, "Even on time, these waves tip the pup. Try other lanes."),
    (Floe.aurora, five[..4].list(), "These lanes can win, but only just. Others leave more room."),
  )

  tab = open_game()
  pick(tab, floe)
  _ = make_runs(tab, runs)
  tab.click("Skip ahead")
  expect tab.count(css(".raised")) == runs.size and text_of(tab, ".advice") == advice
}
