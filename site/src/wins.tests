// When a win is scored and saved, and how the logbook is read back.
import test_tabs { becomes_true, css, wait }
import ./helpers {
  bests, count_stars, counts, end_dive, hold_key, lose_dive, make_runs, open_at, open_game, pick,
  play_runs, point_to, raise_ripple, raise_winning_set, text_of, win_first_floe,
}
import ./rules/floe { Floe }
import ./rules/helpers as rules { spares_the_pup, tips_the_pup_first, tips_the_pup_last }

with test_tabs

test "a win is scored, and is still there after a reload" {
  tab = open_game()
  lose_dive(tab)
  win_first_floe(tab)
  expect text_of(tab, "h2") == "The fish are hers in 2 breaths"
  expect tab.texts(css("li.earned")) == ["Crate won", "Crests within 0.3 s"]

  // Turning the rings off afterward earns nothing.
  tab.click("Timing rings")
  expect tab.count(css("li.earned")) == 2

  tab.reload()
  expect text_of(tab, "h2") == "Rough ice Floe 2 of 9"
  expect bests(tab) == ["2 breaths", "", "", "", "", "", "", "", ""]
  expect count_stars(tab) == 2
}

test "a win without rings earns the third star, and the next floe is a new hunt" {
  tab = open_game()
  tab.click("Timing rings")
  tab.focus("Dive")
  win_first_floe(tab)
  expect tab.count(css("li.earned")) == 3
  tab.click("Next floe")
  expect text_of(tab, "h2") == "Rough ice Floe 2 of 9" and text_of(tab, ".breaths") == "0 breaths"
  expect text_of(tab, ".air span") == "26.0 s"
}

test "a win goes in the logbook at its own floe" {
  tab = open_at(:noon)
  lose_dive(tab)
  tab.focus("Dive again")
  raise_ripple(tab)

  // From 20 m, a roller is on time 5.2 s into the dive, and a swell 8.4 s in.
  for (depth, pause) in [(11.4, 2_900ms), (18.6, 1_900ms)] {
    point_to(tab, 20.0, depth)
    wait(pause)
    hold_key(tab, "space", 1_300ms)
  }

  end_dive(tab)
  expect bests(tab) == ["", "2 breaths", "", "", "", "", "", "", ""]
}

test "a win is kept if the page is reloaded as soon as the crate falls" {
  set_time_limit(120s)
  tab = open_game()
  raise_winning_set(tab)
  expect becomes_true(15s, () => text_of(tab, ".hint") == "Overboard!")
  tab.reload()
  expect bests(tab) == ["1 breath", "", "", "", "", "", "", "", ""]
  expect count_stars(tab) == 2
}

test "a winning set still counts if the player leaves for another floe before it lands" {
  tab = open_game()
  raise_winning_set(tab)
  tab.click("Surface")
  pick(tab, :dusk)
  expect text_of(tab, "h2") == "The big pan Floe 5 of 9"
  expect bests(tab) == ["1 breath", "", "", "", "", "", "", "", ""]
}

test "a winning set counts too if the player leaves before she has started up" {
  tab = open_game()
  raise_winning_set(tab)
  wait(5_600ms)
  expect text_of(tab, ".hint") == "The set is on its way." and tab.is_visible("Surface")
  pick(tab, :dusk)
  expect text_of(tab, "h2") == "The big pan Floe 5 of 9"
  expect bests(tab) == ["1 breath", "", "", "", "", "", "", "", ""]
}

test "two tabs that win side by side count their own breaths, and both add to the logbook" {
  set_time_limit(120s)
  aided = open_game()
  unaided = open_game()
  lose_dive(unaided)
  unaided.click("Timing rings")
  unaided.focus("Dive again")
  unaided.press("enter")

  // One tab is paused in the middle of a dive while the other wins.
  unaided.click("Floes")
  win_first_floe(aided)
  unaided.click("Close")
  end_dive(unaided)
  unaided.focus("Dive again")
  win_first_floe(unaided)
  expect counts(aided) == "1 breath, best 1 breath"
  expect counts(unaided) == "3 breaths, best 1 breath"
  expect count_stars(aided) == 3
}

test "a win at the nursery is neither announced nor saved until the waves have passed the pup" {
  set_time_limit(120s)

  // The crate falls at 14.1 s, and the swell has passed at 16.0 s.
  (time, hint, stars, saved) = each(
    (15_000, "Will the pup stay on?", 0, "1 breath"),
    (17_000, "Overboard!", 2, "0 breaths, best 1 breath"),
  )

  tab = open_at(:nursery)
  wait(Duration.from_ms(time - make_runs(tab, spares_the_pup)))
  expect text_of(tab, ".hint") == hint
  tab.reload()
  pick(tab, :nursery)
  expect counts(tab) == saved
  expect count_stars(tab) == stars
}

test "a dive that tips the pup earns nothing, and its breath counts toward the next" {
  set_time_limit(120s)
  tab = open_at(:nursery)
  play_runs(tab, tips_the_pup_first)
  expect counts(tab) == "1 breath"
  play_runs(tab, spares_the_pup)
  expect text_of(tab, "h2") == "The fish are hers in 2 breaths"
}

test "a pup that falls after the crate loses the dive, even if the player has left by then" {
  set_time_limit(120s)
  tab = open_at(:nursery)

  // The crate falls at 14.3 s, and the pup at 17.1 s.
  wait(Duration.from_ms(15_000 - make_runs(tab, tips_the_pup_last)))
  expect text_of(tab, ".hint") == "Will the pup stay on?"
  if each("stays", "leaves") == "stays" {
    wait(2_500ms)
    expect text_of(tab, ".hint") == "The pup is in the water."
    tab.click("Skip ahead")
    expect counts(tab) == "1 breath"
  }

  for floe in [Floe.dawn, :nursery] { pick(tab, floe) }

  expect counts(tab) == "1 breath"
}

test "a logbook from before counts were saved keeps its stars, and has no breaths at any floe" {
  tab = open_game()
  dawn = `"dawn":{"breaths":2,"is_tight":true,"is_unaided":false}`
  dusk = `"dusk":{"breaths":7,"is_tight":true,"is_unaided":true}`
  tab.store(:local, "logbook", `{"scores":{` + "{dawn},{dusk}" + `}}`)
  tab.reload()
  for floe in Floe.all {
    pick(tab, floe)
    expect counts(tab) == "0 breaths, best 2 breaths, best 7 breaths"
  }

  expect count_stars(tab) == 5
}

test "a logbook with the first six floes won opens at the nursery, with its stars kept" {
  tab = open_game()
  scores = ["dawn", "noon", "shelf", "squall", "dusk", "aurora"].map(
    name => `"` + name + `":{"breaths":2,"is_tight":true,"is_unaided":false}`
  )
  tab.store(:local, "logbook", `{"scores":{` + scores.join(",") + `}}`)
  tab.store(:local, "breaths/aurora", "4")
  tab.reload()
  expect text_of(tab, "h2") == "The nursery Floe 7 of 9" and text_of(tab, ".breaths") == "0 breaths"
  expect count_stars(tab) == 12
  pick(tab, :aurora)
  expect text_of(tab, ".breaths") == "4 breaths"
}

test "a logbook that can't be read starts again from the first floe" {
  tab = open_game()
  tab.store(:local, "logbook", "not json")
  tab.reload()
  expect text_of(tab, "h2") == "First light Floe 1 of 9"
}
