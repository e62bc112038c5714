// Steering and pushing with a mouse or a finger. Taps on the other buttons are in taps.tests.
import random
import test_tabs { BrowserTab, css, wait }
import ./helpers { hold_key, is_orca_at, open_game, open_phone, pixel, point_to, text_of }

with test_tabs

test "on a phone, a finger only steers, and the button pushes" {
  tab = open_phone(390, 780)
  tab.tap("Dive")
  (x, y) = pixel(tab, 15.0, 11.4)
  tab.finger_down(css("canvas"), x, y)
  wait(500ms)
  tab.finger_up()
  wait(2s)
  expect is_orca_at(tab, 15.0, 11.4) and tab.count(css(".raised")) == 0

  tab.finger_down("Hold to push", 20.0, 20.0)
  wait(300ms)
  expect text_of(tab, ".hint") == "Keep holding until the dial is full."
  tab.finger_up()
  wait(200ms)
  expect text_of(tab, ".hint") == "This lane is spent. Go deeper for a faster wave."
  expect tab.texts(css(".raised b")) == ["Roller"]
}

test "a push ends when the mouse is let go outside the sea" {
  tab = open_game()
  tab.click("Dive")
  point_to(tab, 24.0, 4.2)
  wait(1s)
  tab.pointer_down()
  wait(200ms)
  point_to(tab, 24.0, 26.0)
  tab.pointer_up()
  wait(200ms)
  expect tab.count(css(".raised")) == 1
  expect text_of(tab, ".hint") == "This lane is spent. Go deeper for a faster wave."
}

test "a push ends when the mouse is let go outside Hold to push" {
  tab = open_phone(800, 380)
  tab.click("Dive")
  wait(1s)
  tab.hover("Hold to push")
  tab.pointer_down()
  wait(200ms)
  tab.hover(css(".waves"))
  tab.pointer_up()
  wait(200ms)
  expect tab.count(css(".raised")) == 1
  expect text_of(tab, ".hint") == "This lane is spent. Go deeper for a faster wave."
}

// The ways for a mouse to leave the sky.
type Exit = to_the_water | to_the_header | dragging_to_the_header | behind_a_dialog

// The mouse wanders about the sky for this many tenths of a second of play, and then leaves.
fn visit_sky(tab: BrowserTab, tenths: Int, exit: Exit, is_paused_midway: Bool) {
  if exit == :dragging_to_the_header { tab.pointer_down() }
  for tenth in 0..tenths {
    if tenth % 4 == 0 { point_to(tab, 20.0 + F64(tenth), -3.0) }
    wait(100ms)
    if is_paused_midway and tenth == tenths / 2 {
      tab.press_in("How to play", "enter")
      wait(1_500ms)
      tab.press("escape")
    }
  }

  match exit {
    :to_the_water => point_to(tab, 20.0, 1.0)
    :to_the_header => tab.hover(css("h1"))
    :dragging_to_the_header => {
      tab.point_at(css("canvas"), 300.0, -20.0)
      wait(1_500ms)
      tab.pointer_up()
    }
    :behind_a_dialog => {
      tab.press_in("How to play", "enter")
      tab.point_at(css("dialog"), 8.0, 400.0)
      tab.press("escape")
    }
  }
}

test "a mouse sends her up just when it has stayed in the sky for a whole second of play" {
  set_time_limit(120s)
  last_exit = each(Exit.all)
  var rng = random.new(Int(last_exit))
  tab = open_game()
  tab.click("Dive")
  for depth in [4.2, 1.0] { point_to(tab, 20.0, depth) }

  // She skims just under the surface, so any lapse would bring her up at once.
  var exits = Exit.all.list()
  rng.shuffle(edit exits)
  for exit in exits + [last_exit] {
    tenths = if exit == last_exit { 9 } else { 5 + rng.below(5) }
    visit_sky(tab, tenths, exit, exit != :dragging_to_the_header and rng.below(2) == 0)
    wait(1_500ms)
    expect (tenths, exit, text_of(tab, ".breaths")) == (tenths, exit, "0 breaths")
  }

  visit_sky(tab, 10, :to_the_header, rng.below(2) == 0)
  wait(1s)
  expect text_of(tab, ".breaths") == "1 breath"
}

test "a finger's touch on the sky sends her up at once, however short it is" {
  tab = open_phone(800, 380)
  tab.tap("Dive")
  for depth in [4.2, -3.0] {
    (x, y) = pixel(tab, 24.0, depth)
    tab.finger_down(css("canvas"), x, y)
    tab.finger_up()
    wait(1s)
  }

  expect text_of(tab, ".breaths") == "1 breath"
}

test "a pointer that's still in the sky after pressing Dive doesn't waste the breath" {
  tab = open_game()
  tab.click("Dive")
  point_to(tab, 20.0, -8.0)
  wait(2s)
  expect text_of(tab, ".breaths") == "0 breaths" and is_orca_at(tab, 24.0, 4.2)
}

test "reaching for How to play leaves her under, and resting the mouse in the sky brings her up" {
  set_time_limit(120s)
  tab = open_game()
  tab.click("Dive")
  point_to(tab, 24.0, 4.2)
  wait(1s)
  tab.pointer_down()
  wait(1_300ms)
  tab.pointer_up()
  for step in 1..=5 {
    point_to(tab, 24.0 + 12.0 * F64(step), -2.8 * F64(step))
    wait(100ms)
  }

  tab.click("How to play")
  tab.press("escape")
  wait(5s)
  expect text_of(tab, ".breaths") == "0 breaths"

  point_to(tab, 30.0, 11.4)
  wait(1_500ms)
  hold_key(tab, "space", 1_300ms)
  expect tab.texts(css(".raised b")) == ["Ripple", "Roller"]
  point_to(tab, 30.0, -3.0)
  wait(3s)
  expect text_of(tab, ".breaths") == "1 breath"
}
