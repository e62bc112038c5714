// Starting over, by the button or by R.
import test_tabs { BrowserTab, css, wait }
import ./helpers {
  count_stars, hold_key, is_orca_at, is_surface_at, make_runs, open_at, open_game, open_phone,
  pixel, point_to, raise_ripple, raise_roller, raise_winning_set, skip_demo, text_of,
  win_first_floe,
}
import ./paint/scene { misplaced_parts, misplaced_surface, pup_on_ice, whole_sea }
import ./rules/dive { Dive }
import ./rules/floe { Floe }
import ./rules/helpers as rules { tips_the_pup_first }

with test_tabs

// Five seconds into a dive, she's up and watching one ripple.
fn open_spoiled_dive() -> BrowserTab {
  tab = open_game()
  raise_ripple(tab)
  tab.click("Surface")
  wait(2_700ms)
  expect text_of(tab, ".raised p") == "Due in 11.7 s" and text_of(tab, ".breaths") == "1 breath"
  tab
}

// Whether a dive has only just begun, at a floe with this much air.
fn is_new_dive(tab: BrowserTab, air: Str) -> Bool {
  tab.count(css(".notice, .raised")) == 0
    and tab.is_visible("Surface")
    and text_of(tab, ".air span") == air
    and tab.texts(css(".waves p"))[0] == "Takes 15.7 s"
}

test "R starts a new dive with nothing left of the old, and its win counts both breaths" {
  set_time_limit(120s)
  tab = open_spoiled_dive()
  expect is_surface_at(tab, 35.6, 0.36)
  tab.press("r")
  expect is_new_dive(tab, "30.0 s")
  wait(100ms)
  for place in [33.2, 35.6, 39.2] { expect is_surface_at(tab, place, 0.0) }

  wait(900ms)
  hold_key(tab, "space", 1_300ms)
  tab.set_frame_rate(20)
  raise_roller(tab, 2_850ms)
  tab.set_frame_rate(10)
  wait(9_550ms)
  expect text_of(tab, ".hint") == "The set is on its way."
  wait(200ms)
  expect text_of(tab, ".hint") == "Overboard!"
  tab.click("Skip ahead")
  expect text_of(tab, "h2") == "The fish are hers in 2 breaths"
  expect tab.texts(css(".raised b")) == ["Ripple", "Roller"]
  expect tab.count(css(".timeline .run")) == 2
}

test "R while she's under takes one breath, which is saved, and puts her back at the start" {
  tab = open_game()
  tab.click("Dive")
  point_to(tab, each(12.0, 72.0), 11.4)
  wait(6s)
  tab.press("r")
  expect is_new_dive(tab, "30.0 s") and text_of(tab, ".breaths") == "1 breath"
  wait(2s)
  expect is_orca_at(tab, 24.0, 4.2)
  tab.reload()
  expect text_of(tab, ".breaths") == "1 breath"
}

test "a winning set still earns its stars if the player starts over before it lands" {
  tab = open_game()
  raise_winning_set(tab)
  tab.press("r")
  expect is_new_dive(tab, "30.0 s") and text_of(tab, ".breaths") == "0 breaths"
  tab.reload()
  expect count_stars(tab) == 2 and tab.texts(css("h2")) == ["Rough ice Floe 2 of 9"]
}

test "on a winning card, R plays the same floe again, and its stars are kept" {
  tab = open_game()
  win_first_floe(tab)
  tab.press("r")
  expect is_new_dive(tab, "30.0 s") and text_of(tab, ".breaths") == "0 breaths"
  expect count_stars(tab) == 2
}

test "on a loss's card or a demo's, R dives, and adds no breath" {
  tab = open_spoiled_dive()
  tab.click("Skip ahead")
  if each("loss", "demo") == "demo" { skip_demo(tab) }

  tab.press("r")
  expect is_new_dive(tab, "30.0 s") and text_of(tab, ".breaths") == "1 breath"
}

test "in a demo, R starts the player's own dive, and the demo earns nothing" {
  tab = open_at(:hush)
  tab.click("Show me")
  wait(5s)
  expect text_of(tab, ".breaths") == "Demo" and tab.count(css(".raised")) > 0
  tab.press("r")
  expect is_new_dive(tab, "24.0 s") and text_of(tab, ".breaths") == "0 breaths"
  wait(6s)
  expect tab.count(css(".raised")) == 0 and count_stars(tab) == 0
}

test "Start over, with the pup in the water, shows the whole sea with both riders back in place" {
  set_time_limit(120s)
  tab = open_at(:nursery)
  wait(Duration.from_ms(11_500 - make_runs(tab, tips_the_pup_first)))
  expect text_of(tab, ".hint") == "The pup is in the water."
  expect text_of(tab, ".breaths") == "1 breath"
  expect not misplaced_parts(tab, whole_sea(tab), Dive(:nursery), 0).is_empty()

  tab.click("Start over")
  expect text_of(tab, ".air span") == "24.0 s" and text_of(tab, ".breaths") == "1 breath"
  wait(100ms)
  expect pup_on_ice(tab, whole_sea(tab), Dive(:nursery), 0) == "asleep"
  expect misplaced_parts(tab, whole_sea(tab), Dive(:nursery), 0).is_empty()
  expect misplaced_surface(tab, whole_sea(tab), [], 0).is_empty()
  expect count_stars(tab) == 0
}

test "Start over keeps its place through a dive or a demo, and isn't there with a card" {
  tab = open_game()
  expect not tab.is_visible("Start over")
  tab.click("Show me")
  place = tab.bounding_box("Start over")
  wait(2s)
  tab.click("Start over")
  expect text_of(tab, ".breaths") == "0 breaths" and text_of(tab, ".air span") == "30.0 s"
  expect tab.bounding_box("Start over") == place
  tab.click("Surface")
  expect tab.bounding_box("Start over") == place
  tab.click("Skip ahead")
  expect not tab.is_visible("Start over")
}

test "R does nothing while a dialog is open" {
  tab = open_spoiled_dive()
  tab.click(each("Floes", "How to play"))
  tab.press("r")
  expect tab.count(css("dialog")) == 1
  tab.click("Close")
  expect text_of(tab, ".raised p") == "Due in 11.7 s"
}

test "R does nothing with Ctrl, Alt or Meta, but works with Shift" {
  tab = open_game()
  for keys in ["ctrl+r", "alt+r", "meta+r", "ctrl+shift+r"] {
    tab.press(keys)
    expect (keys, tab.is_visible("Dive")) == (keys, true)
  }

  tab.press("shift+r")
  expect is_new_dive(tab, "30.0 s")
}

test "holding R starts just one dive, with the rings as they were" {
  tab = open_game()
  has_rings = each(false, true)
  if not has_rings { tab.click("Timing rings") }
  tab.key_down("r")
  for _ in 0..6 {
    wait(500ms)
    tab.key_repeat("r")
  }

  tab.key_up("r")
  expect text_of(tab, ".air span") == "27.0 s" and text_of(tab, ".breaths") == "0 breaths"

  // The roller's ring is over her 4.1 s after the ripple begins, in this dive and in the next.
  for _ in 0..2 {
    hold_key(tab, "space", 1_300ms)
    point_to(tab, 20.0, 11.4)
    wait(2_800ms)
    (x, y) = pixel(tab, 20.0, 11.4)
    red = tab.color_at(css("canvas"), x, y).r
    expect tab.texts(css(".raised b")) == ["Ripple"]
      and if has_rings { red > 150 } else { red < 50 }
    tab.press("r")
    wait(1s)
  }
}

test "while Start over has the focus, Space still pushes, and a held Enter starts one dive" {
  tab = open_game()
  tab.click("Dive")
  tab.click("Start over")
  wait(1s)
  hold_key(tab, "space", 500ms)
  expect tab.is_focused("Start over") and tab.texts(css(".raised b")) == ["Ripple"]

  tab.key_down("enter")
  wait(1s)
  tab.key_repeat("enter")
  tab.key_up("enter")
  expect text_of(tab, ".air span") == "29.0 s" and text_of(tab, ".breaths") == "2 breaths"
}

test "Space that's held through R raises nothing until it's pressed afresh" {
  tab = open_spoiled_dive()
  tab.key_down("space")
  tab.press("r")
  for _ in 0..3 {
    wait(1s)
    tab.key_repeat("space")
  }

  expect tab.count(css(".raised")) == 0 and text_of(tab, ".air span") == "27.0 s"
  tab.key_up("space")
  hold_key(tab, "space", 300ms)
  expect tab.texts(css(".raised b")) == ["Ripple"]
}

test "the mouse's button that's held through R raises nothing until it's pressed afresh" {
  tab = open_game()
  tab.click("Dive")
  point_to(tab, 24.0, 4.2)
  wait(1s)
  tab.pointer_down()
  wait(500ms)
  expect text_of(tab, ".hint") == "Keep holding until the dial is full."
  tab.press("r")
  wait(1s)
  point_to(tab, 23.0, 4.2)
  wait(1s)
  expect tab.count(css(".raised")) == 0
  tab.pointer_up()
  tab.pointer_down()
  wait(300ms)
  expect tab.texts(css(".raised b")) == ["Ripple"]
}

test "a finger that's on Hold to push through a new start raises nothing until it presses again" {
  tab = open_phone(375, 553)
  tab.tap("Dive")
  wait(1s)
  tab.finger_down("Hold to push", 20.0, 20.0)
  wait(300ms)
  expect tab.count(css(".raised")) == 1
  tab.click("Start over")
  wait(2s)
  expect tab.count(css(".raised")) == 0 and text_of(tab, ".air span") == "28.0 s"
  tab.finger_up()
  tab.finger_down("Hold to push", 20.0, 20.0)
  wait(300ms)
  expect tab.texts(css(".raised b")) == ["Ripple"]
}
