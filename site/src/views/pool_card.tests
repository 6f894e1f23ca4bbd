import test_tabs { BrowserTab, css, open_blank_tab, wait }
import ../helpers { add_pool, card, open_sample }

with test_tabs

// --- What a card shows ---

test "each card shows its pool's counters and what they mean" {
  tab = open_sample()
  expect tab.texts(css(".pool h2")) == ["Ember Waltz", "Starforged Arms", "Harbor Idols"]
  expect card(tab, "Ember Waltz") == ["58", "0.6%", "100%", "32 draws", "32 draws"]
  expect card(tab, "Starforged Arms") == ["64", "21.7%", "75%", "13 draws", "90 draws"]
  expect card(tab, "Harbor Idols") == ["23", "3%", "25%", "No guarantee", "70 draws"]
  expect tab.is_visible("130 of 200 points toward a gift")
  expect tab.is_visible("Shares misses and featured guarantee with Moonlit Vanguard")
}

test "a dial lights a ray for each miss, and gilds those whose odds are raised" {
  tab = open_sample()
  expect tab.count(css("[aria-label='Ember Waltz'] .ray")) == 90
  expect tab.count(css("[aria-label='Ember Waltz'] .ray.past")) == 58
  expect tab.count(css("[aria-label='Ember Waltz'] .ray.raised")) == 17
  expect tab.count(css("[aria-label='Harbor Idols'] .ray:is(.past, .raised)")) == 0
}

// --- Every press counts ---

fn open_on_a_phone(width: Int, height: Int) -> BrowserTab {
  tab = open_blank_tab()
  tab.add_touch_screen()
  tab.resize(width, height)
  tab.visit("/")
  add_pool(tab, "A")
  tab
}

// A step scrolls its target out from under whatever covers it, which her finger wouldn't do. So the
// tests here expect each button to stay where it was.
fn tap_middle(tab: BrowserTab, button: Str, times: Int = 1, gap: Duration = 0s) {
  spot = tab.bounding_box(button)
  for _ in 0..times {
    tab.finger_down(button, spot.width / 2.0, spot.height / 2.0)
    tab.finger_up()
    expect tab.bounding_box(button) == spot
    wait(gap)
  }
}

test "six taps on +10 misses log sixty, and she's told so" {
  set_time_limit(120s)
  tab = open_on_a_phone(390, 664)
  tap_middle(tab, "+10 misses in A", times: 6, gap: each(1s, 200ms))
  expect card(tab, "A")[0] == "60" and tab.is_visible("Logged 10 misses.")
  tab.click("Log")
  expect tab.count(css("button[aria-label^='Correct']")) == 6
}

test "six taps on +1 miss log six, and Log draws opens straight afterward" {
  set_time_limit(120s)
  (width, height) = each((375, 667), (360, 640))
  tab = open_on_a_phone(width, height)
  tap_middle(tab, "+1 miss in A", times: 6, gap: each(1s, 200ms))
  tap_middle(tab, "Log draws in A")
  expect card(tab, "A")[0] == "6" and tab.is_visible("Save draws")
}

test "six clicks in a short window all count, and Undo takes back one" {
  set_time_limit(120s)
  tab = open_sample()
  tab.resize(1366, 625)
  button = "+10 misses in Harbor Idols"
  spot = tab.bounding_box(button)
  for _ in 0..6 {
    tab.point_at(button, spot.width / 2.0, spot.height / 2.0)
    tab.pointer_down()
    tab.pointer_up()
    wait(1s)
  }

  expect card(tab, "Harbor Idols")[0] == "83" and tab.bounding_box(button) == spot
  tab.click("Undo")
  expect card(tab, "Harbor Idols")[0] == "73"
}

type Overlay = logged | refusal | failed_save

fn bring_up(tab: BrowserTab, overlay: Overlay) {
  match overlay {
    :logged => for _ in 0..3 { tab.press_in("+1 miss in Harbor Idols", "enter") }
    :refusal => {
      tab.click("More for Moonlit Vanguard")
      tab.click("Delete")
      tab.click("Delete pool")
    }
    :failed_save => {
      tab.set_storage_full(true)
      tab.press_in("+1 miss in Harbor Idols", "enter")
    }
  }
}

test "wherever she has scrolled, nothing that floats over the page takes a press that logs draws" {
  set_time_limit(240s)
  (width, height, pool) = each((360, 640, "Starforged Arms"), (1366, 380, "Harbor Idols"))
  tab = open_sample()
  tab.resize(width, height)
  bring_up(tab, each(Overlay.all))

  // The buttons go from the top bar to the window's foot, or to a phone's bottom bar. A step would
  // scroll them away from either edge if they came any closer.
  (bar, links) = (tab.bounding_box(css(".shell > header")), tab.bounding_box(css("nav")))
  foot = (if links.y > bar.height { links.y } else { F64(height) }) - 20.0
  buttons = ["+1 miss", "+10 misses", "Log draws"].map(label => "{label} in {pool}")
  var top = bar.height + 21.0
  while top + tab.bounding_box(buttons[0]).height < foot {
    tab.scroll_by(css(".brand"), 0.0, tab.bounding_box(buttons[0]).y - top)
    for button in buttons {
      spot = tab.bounding_box(button)
      expect (spot.y - top).abs() < 1.0
      for (across, down) in [(0.15, 0.9), (0.5, 0.5), (0.85, 0.1)] {
        tab.point_at(button, spot.width * across, spot.height * down)
        expect tab.bounding_box(button) == spot
      }
    }

    top += 30.0
  }

  expect tab.is_visible(css(".toast, #notices"))
}
