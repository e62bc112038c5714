import test_tabs { becomes_true, css, wait }
import ./helpers {
  bests, count_stars, hold_key, is_in_dialog, lose_dive, open_at, open_game, open_phone, pick,
  pick_from_list, raise_ripple, raise_winning_set, text_of, win_first_floe,
}

with test_tabs

test "a win is scored, and is still there after a reload" {
  tab = open_game()
  lose_dive(tab)
  win_first_floe(tab)
  expect text_of(tab, "h2") == "The fish are hers in 2 breaths"
  expect tab.texts(css("li.earned")) == ["Crate won", "Crests within 0.3 s"]

  // Turning the rings off afterward earns nothing.
  tab.click("Timing rings")
  expect tab.count(css("li.earned")) == 2

  tab.reload()
  expect text_of(tab, "h2") == "Rough ice Floe 2 of 9"
  expect bests(tab) == ["2 breaths", "", "", "", "", "", "", "", ""]
  expect count_stars(tab) == 2
}

test "a win without rings earns the third star, and the next floe is a new hunt" {
  tab = open_game()
  tab.click("Timing rings")
  tab.focus("Dive")
  win_first_floe(tab)
  expect tab.count(css("li.earned")) == 3
  tab.click("Next floe")
  expect text_of(tab, "h2") == "Rough ice Floe 2 of 9" and text_of(tab, ".breaths") == "0 breaths"
  expect text_of(tab, ".air span") == "26.0 s"
}

test "the list gives each floe's name, grip and air, and the shallows have no deep lanes" {
  tab = open_game()
  tab.click("Floes")
  expect tab.texts(css(".floes b")) == [
    "First light", "Rough ice", "The shallows", "Short of breath", "The big pan", "All together",
    "The nursery", "Light sleeper", "Hush",
  ]

  expect tab.texts(css(".floes small")) == [
    "Grip 17° · Air 30 s", "Grip 24° · Air 26 s", "Grip 27° · Air 24 s", "Grip 26° · Air 9 s",
    "Grip 21° · Air 24 s", "Grip 39° · Air 24 s", "Grip 18° · Air 24 s", "Grip 26° · Air 24 s",
    "Grip 35° · Air 24 s",
  ]

  pick_from_list(tab, :shelf)
  expect tab.texts(css(".absent b")) == ["Surge", "Swell"]
}

test "a dialog pauses the dive, and choosing the same floe carries on with it" {
  tab = open_game()
  raise_ripple(tab)
  tab.click("Floes")
  wait(2s)
  pick_from_list(tab, :dawn)
  expect text_of(tab, ".air span") == "27.7 s" and tab.count(css(".raised")) == 1

  // The focus is back on the Floes button, but Space still pushes.
  tab.press("down")
  wait(1s)
  hold_key(tab, "space", 300ms)
  expect tab.count(css(".raised")) == 2 and tab.count(css("dialog")) == 0
}

test "a key that's let go behind a dialog doesn't stay held" {
  tab = open_game()
  tab.click("Dive")
  tab.key_down("right")
  tab.click("How to play")
  tab.key_up("right")
  tab.press("escape")
  wait(2s)
  expect tab.texts(css(".waves p"))[0] == "Takes 15.7 s"
}

test "a logbook that can't be read starts again from the first floe" {
  tab = open_game()
  tab.store(:local, "logbook", "not json")
  tab.reload()
  expect text_of(tab, "h2") == "First light Floe 1 of 9"
}

test "a winning set still counts if the player leaves for another floe before it lands" {
  tab = open_game()
  raise_winning_set(tab)
  tab.click("Surface")
  pick(tab, :dusk)
  expect text_of(tab, "h2") == "The big pan Floe 5 of 9"
  expect bests(tab) == ["1 breath", "", "", "", "", "", "", "", ""]
}

test "a winning set counts too if the player leaves before she has started up" {
  tab = open_game()
  raise_winning_set(tab)
  wait(5_600ms)
  expect text_of(tab, ".hint") == "The set is on its way." and tab.is_visible("Surface")
  pick(tab, :dusk)
  expect text_of(tab, "h2") == "The big pan Floe 5 of 9"
  expect bests(tab) == ["1 breath", "", "", "", "", "", "", "", ""]
}

test "a win is kept if the page is reloaded as soon as the crate falls" {
  set_time_limit(120s)
  tab = open_game()
  raise_winning_set(tab)
  expect becomes_true(15s, () => text_of(tab, ".hint") == "Overboard!")
  tab.reload()
  expect bests(tab) == ["1 breath", "", "", "", "", "", "", "", ""]
  expect count_stars(tab) == 2
}

test "a logbook with the first six floes won opens at the nursery, with its stars kept" {
  tab = open_game()
  scores = ["dawn", "noon", "shelf", "squall", "dusk", "aurora"].map(
    name => `"` + name + `":{"breaths":2,"is_tight":true,"is_unaided":false}`
  )
  tab.store(:local, "logbook", `{"scores":{` + scores.join(",") + `}}`)
  tab.store(:local, "breaths/aurora", "4")
  tab.reload()
  expect text_of(tab, "h2") == "The nursery Floe 7 of 9" and text_of(tab, ".breaths") == "0 breaths"
  expect count_stars(tab) == 12
  pick(tab, :aurora)
  expect text_of(tab, ".breaths") == "4 breaths"
}

test "How to play tells of both ways to start over" {
  tab = open_game()
  tab.click("How to play")
  expect tab.has_text(css("dialog"), "dive again at once, press R or Start over")
}

test "Hush doesn't say that five waves can't win" {
  tab = open_at(:hush)
  expect tab.has_text(css(".notice"), "all five are likely to tip the pup")
}

test "on a short screen, How to play opens at its title and first step, every time" {
  set_time_limit(120s)
  (width, height) = each((375, 553), (800, 380), (568, 320))
  tab = open_phone(width, height)
  for way_out in ["Close", "escape", "Close"] {
    tab.tap("How to play")
    expect is_in_dialog(tab, "dialog h2") and is_in_dialog(tab, ".steps li:first-child")
    tab.scroll_by(css("dialog"), 0.0, 2_000.0)
    expect is_in_dialog(tab, "dialog footer button")
    if way_out == "Close" { tab.tap("Close") } else { tab.press("escape") }
    expect tab.count(css("dialog")) == 0
  }
}
