import test_tabs { css, wait }
import ./helpers {
  hold_key, is_in_dialog, open_game, open_phone, pick_from_list, raise_ripple, text_of,
  window_sizes,
}

with test_tabs

test "the list gives each floe's name, grip and air, and the shallows have no deep lanes" {
  tab = open_game()
  tab.click("Floes")
  expect tab.texts(css(".floes b")) == [
    "First light", "Rough ice", "The shallows", "Short of breath", "The big pan", "All together",
    "The nursery", "Light sleeper", "Hush",
  ]

  expect tab.texts(css(".floes small")) == [
    "Grip 17° · Air 30 s", "Grip 24° · Air 26 s", "Grip 27° · Air 24 s", "Grip 26° · Air 9 s",
    "Grip 21° · Air 24 s", "Grip 39° · Air 24 s", "Grip 18° · Air 24 s", "Grip 26° · Air 24 s",
    "Grip 35° · Air 24 s",
  ]

  pick_from_list(tab, :shelf)
  expect tab.texts(css(".absent b")) == ["Surge", "Swell"]
}

test "a dialog pauses the dive, and choosing the same floe carries on with it" {
  tab = open_game()
  raise_ripple(tab)
  tab.click("Floes")
  wait(2s)
  pick_from_list(tab, :dawn)
  expect text_of(tab, ".air span") == "27.7 s" and tab.count(css(".raised")) == 1

  // The focus is back on the Floes button, but Space still pushes.
  tab.press("down")
  wait(1s)
  hold_key(tab, "space", 300ms)
  expect tab.count(css(".raised")) == 2 and tab.count(css("dialog")) == 0
}

test "How to play tells of both ways to start over" {
  tab = open_game()
  tab.click("How to play")
  expect tab.has_text(css("dialog"), "dive again at once, press R or Start over")
}

test "on a short screen, How to play opens at its title and first step, every time" {
  set_time_limit(120s)
  (width, height) = each((375, 553), (800, 380), (568, 320))
  tab = open_phone(width, height)
  for way_out in ["Close", "escape", "Close"] {
    tab.tap("How to play")
    expect is_in_dialog(tab, "dialog h2") and is_in_dialog(tab, ".steps li:first-child")
    tab.scroll_by(css("dialog"), 0.0, 2_000.0)
    expect is_in_dialog(tab, "dialog footer button")
    if way_out == "Close" { tab.tap("Close") } else { tab.press("escape") }
    expect tab.count(css("dialog")) == 0
  }
}

test "in a window of any size, every dialog opens at its top" {
  set_time_limit(120s)
  tab = open_phone(1_280, 800)
  button = each("Floes", "How to play")
  var faults = List<Text>()
  for (width, height) in window_sizes() + [(320, 256), (568, 200)] {
    tab.resize(width, height)
    tab.tap(button)
    if not is_in_dialog(tab, "dialog h2") { faults.push("{width}x{height}") }
    tab.press("escape")
  }

  expect faults.join(" ") == ""
}
