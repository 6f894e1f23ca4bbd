import test_tabs { BrowserTab, css, open_blank_tab, wait }
import ../helpers { add_pool, card, open_sample }

with test_tabs

fn open_on_a_phone(width: Int, height: Int) -> BrowserTab {
  tab = open_blank_tab()
  tab.add_touch_screen()
  tab.resize(width, height)
  tab.visit("/")
  add_pool(tab, "A")
  tab
}

// A step scrolls its target out from under whatever covers it, which her finger wouldn't do. So the
// tests here expect each button to stay where it was.
fn tap_middle(tab: BrowserTab, button: Str, times: Int = 1, gap: Duration = 0s) {
  spot = tab.bounding_box(button)
  for _ in 0..times {
    tab.finger_down(button, spot.width / 2.0, spot.height / 2.0)
    tab.finger_up()
    expect tab.bounding_box(button) == spot
    wait(gap)
  }
}

test "six taps on +10 misses log sixty, and she's told so" {
  set_time_limit(120s)
  tab = open_on_a_phone(390, 664)
  tap_middle(tab, "+10 misses in A", times: 6, gap: each(1s, 200ms))
  expect card(tab, "A")[0] == "60" and tab.is_visible("Logged 10 misses.")
  tab.click("Log")
  expect tab.count(css("button[aria-label^='Correct']")) == 6
}

test "six taps on +1 miss log six, and Log draws opens straight afterward" {
  set_time_limit(120s)
  (width, height) = each((375, 667), (360, 640))
  tab = open_on_a_phone(width, height)
  tap_middle(tab, "+1 miss in A", times: 6, gap: each(1s, 200ms))
  tap_middle(tab, "Log draws in A")
  expect card(tab, "A")[0] == "6" and tab.is_visible("Save draws")
}

test "six clicks in a short window all count, and Undo takes back one" {
  set_time_limit(120s)
  tab = open_sample()
  tab.resize(1366, 625)
  button = "+10 misses in Harbor Idols"
  spot = tab.bounding_box(button)
  for _ in 0..6 {
    tab.point_at(button, spot.width / 2.0, spot.height / 2.0)
    tab.pointer_down()
    tab.pointer_up()
    wait(1s)
  }

  expect card(tab, "Harbor Idols")[0] == "83" and tab.bounding_box(button) == spot
  tab.click("Undo")
  expect card(tab, "Harbor Idols")[0] == "73"
}
