import test_tabs { css, open_tab }
import ../helpers { card, days_ago, open_in_honolulu, open_sample }

with test_tabs

// --- Logging draws ---

test "misses are logged with one press, and move only their own pool" {
  tab = open_sample()
  tab.click("+10 misses in Ember Waltz")
  tab.click("+1 miss in Ember Waltz")
  expect card(tab, "Ember Waltz") == ["69", "0.6%", "100%", "21 draws", "21 draws"]
  expect card(tab, "Starforged Arms")[0] == "64"
  tab.click("Undo")
  expect card(tab, "Ember Waltz")[0] == "68"
}

test "a prize in the middle of a batch starts a new run from there" {
  tab = open_sample()
  tab.click("Log draws in Starforged Arms")
  tab.click("Draw 3: miss")
  tab.click("Draw 3: featured prize")
  expect tab.texts(css(".result > *")) == ["0 featured", "1 other", "Misses: 64 → 7"]
  tab.click("Save draws")
  expect card(tab, "Starforged Arms") == ["7", "0.7%", "100%", "70 draws", "70 draws"]
}

test "a batch goes to the pool that's chosen in the dialog" {
  tab = open_sample()
  tab.click("Log draws in Ember Waltz")
  tab.type("Pool", "Harbor Idols")
  tab.click("Save draws")
  expect card(tab, "Harbor Idols")[0] == "33" and card(tab, "Ember Waltz")[0] == "58"
}

test "a pool whose prizes are all featured has no other prize to mark" {
  tab = open_tab("/new-pool")
  tab.type("Name", "Flat")
  tab.click("Flat odds, no guarantee")
  tab.click("Save pool")
  tab.click("Log draws in Flat")
  tab.click("Draw 2: miss")
  tab.click("Draw 2: featured prize")
  expect tab.is_visible("Draw 2: miss")
}

test "retyping the count keeps the marks, but saves only those within it" {
  tab = open_sample()
  tab.click("Log draws in Harbor Idols")
  tab.click("Draw 9: miss")
  tab.type("Draws", "")
  tab.type("Draws", "80")
  expect tab.is_visible("Draw 9: featured prize")
  expect tab.has_text(css(".gift"), "Draw 70 earns a gift")
  tab.type("Draws", "8")
  tab.click("Save draws")
  expect card(tab, "Harbor Idols")[0] == "31"
}

test "a batch isn't saved with a bad count or a future date, or once it's canceled" {
  tab = open_sample()
  tab.click("Log draws in Ember Waltz")
  for count in ["", "0", "301", "ten"] {
    tab.type("Draws", count)
    tab.click("Save draws")
  }

  tab.type("Draws", "5")
  tab.type("Date", days_ago(-1))
  tab.click("Save draws")
  tab.click("Cancel")
  expect card(tab, "Ember Waltz")[0] == "58"
}

// --- Results that break a guarantee ---

test "misses that would run past a guarantee are questioned before they're saved" {
  tab = open_sample()
  tab.click("+10 misses in Starforged Arms")
  tab.click("+10 misses in Starforged Arms")
  expect tab.has_text(css("dialog .alert"), "draw 3 had to give a prize")
  expect tab.is_visible("Save anyway") and card(tab, "Starforged Arms")[0] == "74"
  tab.click("Draw 3: miss")
  expect tab.count(css("dialog .alert")) == 0
  tab.click("Save draws")
  expect card(tab, "Starforged Arms")[0] == "7"
}

test "another prize is questioned when the featured one was owed" {
  tab = open_sample()
  tab.click("Log draws in Ember Waltz")
  tab.click("Draw 5: miss")
  tab.click("Draw 5: featured prize")
  expect tab.has_text(css("dialog .alert"), "draw 5 couldn't give any prize but the featured one")
}

// --- Dates ---

test "a batch with an earlier date is played at that date" {
  tab = open_sample()
  tab.click("Log draws in Ember Waltz")
  tab.type("Date", days_ago(5))
  tab.click("Draw 10: miss")
  expect tab.is_visible("Misses: 48 → 0")
  tab.click("Save draws")
  expect card(tab, "Ember Waltz")[..3] == ["10", "0.6%", "50%"]
}

test "misses that follow a prize still do after she flies west into the day before" {
  tab = open_sample()
  tab.click("Log draws in Ember Waltz")
  tab.click("Draw 10: miss")
  tab.click("Save draws")
  landed = open_in_honolulu("/")
  landed.click("+10 misses in Ember Waltz")
  expect card(landed, "Ember Waltz")[0] == "10"
}

test "after she flies west, a batch that's now dated tomorrow can be corrected and keep its date" {
  open_sample().click("+10 misses in Ember Waltz")
  landed = open_in_honolulu("/log")
  landed.click("Correct batch 15")
  landed.type("Draws", "5")
  landed.click("Save draws")
  landed.click("Pools")
  expect card(landed, "Ember Waltz")[0] == "63"
}

// --- Two tabs ---

test "two tabs log to one record, and neither can undo the other's work" {
  tab = open_sample()
  other = open_tab("/")
  tab.click("Log draws in Ember Waltz")
  other.click("+1 miss in Ember Waltz")
  expect tab.is_visible("Misses: 59 → 69")
  tab.click("Save draws")
  expect card(other, "Ember Waltz")[0] == "69" and other.is_disabled("Undo")
}

test "a batch for a pool that another tab has deleted is refused" {
  tab = open_sample()
  tab.click("Log draws in Ember Waltz")
  open_tab("/").click("Clear it and start my own")
  tab.click("Save draws")
  expect tab.has_text(css(".toast[data-kind=error]"), "has been deleted")
}
