import test_tabs { BrowserTab, css, open_blank_tab, wait }
import ./helpers { is_colored, is_orca_at, open_game, pixel, point_to, text_of, win_first_floe }

with test_tabs

fn open_phone(width: Int, height: Int) -> BrowserTab {
  tab = open_blank_tab()
  tab.add_touch_screen()
  tab.resize(width, height)
  tab.visit("/")
  tab.set_frame_rate(10)
  wait(200ms)
  tab
}

test "on a phone, a finger only steers, and the button pushes" {
  tab = open_phone(390, 780)
  tab.tap("Dive")
  (x, y) = pixel(tab, 15.0, 11.4)
  tab.finger_down(css("canvas"), x, y)
  wait(500ms)
  tab.finger_up()
  wait(2s)
  expect is_orca_at(tab, 15.0, 11.4) and tab.count(css(".raised")) == 0

  tab.finger_down("Hold to push", 20.0, 20.0)
  wait(300ms)
  expect text_of(tab, ".hint") == "Keep holding until the dial is full."
  tab.finger_up()
  wait(200ms)
  expect text_of(tab, ".hint") == "This lane is spent. Go deeper for a faster wave."
  expect tab.texts(css(".raised b")) == ["Roller"]
}

test "the page fits a phone either way up, and the card leaves the crate in view" {
  (width, height) = each((360, 700), (800, 380))
  tab = open_phone(width, height)
  tab.tap("Dive")
  tab.tap("Surface")
  tab.tap("Skip ahead")
  expect not tab.overflows_horizontally(css("html"))
  footer = tab.bounding_box(css("main > footer"))
  expect footer.y + footer.height <= F64(height) + 0.5

  card = tab.bounding_box(css(".notice"))
  (x, y) = pixel(tab, 72.0, 0.0)
  crate_top = tab.bounding_box(css("canvas")).y + y - 22.0
  expect card.x + card.width < x - 40.0 or card.y + card.height < crate_top
}

test "a push ends when the mouse is let go outside the sea" {
  tab = open_game()
  tab.click("Dive")
  point_to(tab, 24.0, 4.2)
  wait(1s)
  tab.pointer_down()
  wait(200ms)
  point_to(tab, 24.0, 26.0)
  tab.pointer_up()
  wait(200ms)
  expect tab.count(css(".raised")) == 1
  expect text_of(tab, ".hint") == "This lane is spent. Go deeper for a faster wave."
}

test "nothing that's clicked at random breaks the page" { open_game().run_random_steps(40) }

test "the crate is drawn on the ice until it falls" {
  tab = open_game()
  (x, y) = pixel(tab, 72.0, 0.0)
  middle = (x - 7.0, y - 1.35 * 1.3 * pixel(tab, 1.0, 0.0).0)
  expect is_colored(tab, middle, (217, 128, 58))
  win_first_floe(tab)
  tab.press_in("Replay time", "end")
  wait(200ms)
  expect not is_colored(tab, middle, (217, 128, 58))
  tab.press_in("Replay time", "home")
  wait(200ms)
  expect is_colored(tab, middle, (217, 128, 58))
}
