import test_tabs { BrowserTab, css, open_tab }
import ../helpers { card, open_in_german, open_sample }

with test_tabs

fn problem_on_saving(tab: BrowserTab) -> Text {
  tab.click("Save pool")
  tab.texts(css("form [role=alert]")).join("")
}

fn edit_idols(tab: BrowserTab) {
  tab.click("More for Harbor Idols")
  tab.click("Edit rules and prices")
}

// --- Describing a pool ---

test "a first pool is described, read back and counted from its head start" {
  tab = open_tab("/")
  tab.click("Describe your first pool")
  tab.type("Name", " Standard ")
  tab.type("Chance on each draw (%)", "1.5")
  tab.type("Odds rise from draw", "41")
  tab.type("Rise on each draw (%)", "2")
  tab.type("Guaranteed on draw", "60")
  tab.type("Chance that a prize is featured (%)", "40")
  tab.type("Featured after this many others", "2")
  tab.type("Misses", "42")
  tab.type("Other prizes in a row", "1")
  expect tab.is_visible("From draw 41 of a run, each draw adds 2% to that.")
  tab.click("Save pool")
  expect card(tab, "Standard") == ["42", "7.5%", "40%", "18 draws", "78 draws"]
  expect tab.is_visible("1 of 2 other prizes in a row")
  expect tab.attribute(css(".tracker progress"), "value") == "1"
}

test "with flat odds, a long run of misses changes nothing" {
  tab = open_tab("/new-pool")
  tab.type("Name", "Flat")
  tab.click("Flat odds, no guarantee")
  tab.type("Misses", "400")
  expect tab.is_visible("Misses never improve that chance.")
  tab.click("Save pool")
  expect card(tab, "Flat") == ["400", "1%", "No guarantee", "No guarantee"]
}

test "the pool that follows another takes just the counters that are ticked" {
  tab = open_sample()
  tab.click("More for Ember Waltz")
  tab.click("Add the pool that follows it")
  tab.type("Name", "Frost Parade")
  expect tab.texts(css(".read-back .misses")) == ["58"]
  tab.click("Carry over: Other prizes in a row")
  tab.click("Save pool")
  expect card(tab, "Frost Parade")[..3] == ["58", "0.6%", "50%"]
  tab.click("+10 misses in Frost Parade")
  expect card(tab, "Ember Waltz")[..3] == ["68", "0.6%", "100%"]
}

fn percentages(tab: BrowserTab) -> List<Text> {
  ["Chance on each draw (%)", "Rise on each draw (%)", "Chance that a prize is featured (%)"].map(
    field => tab.value(field)
  )
}

test "percentages are shown without trailing zeros, and keep all their other digits" {
  tab = open_tab("/new-pool")
  expect percentages(tab) == ["0.6", "6", "50"]
  tab.click("Flat odds, no guarantee")
  expect percentages(tab) == ["1", "", "100"]
  tab.type("Name", "Rare")
  tab.type("Chance on each draw (%)", "0.0001")
  tab.type("Chance that a prize is featured (%)", "33.3330")
  tab.click("Save pool")
  tab.visit("/pools/1")
  expect percentages(tab) == ["0.0001", "", "33.333"]
}

test "a percentage can have a decimal comma, but not a fifth decimal" {
  tab = open_in_german("/new-pool")
  tab.type("Name", "Mine")
  tab.type("Chance on each draw (%)", "1,23456")
  tab.click("Save pool")
  expect tab.address() == "/new-pool"
  tab.type("Chance on each draw (%)", "1,2345")
  tab.click("Save pool")
  expect card(tab, "Mine")[1] == "1.2345%"
}

// --- What's missing ---

test "a form that's half filled in says what's missing, and saves nothing" {
  tab = open_sample()
  tab.click("Add a pool")
  expect problem_on_saving(tab) == "Give the pool a name."
  tab.type("Name", "ember waltz")
  expect problem_on_saving(tab) == "Another pool already has that name."
  tab.type("Name", "New")
  tab.type("Odds rise from draw", "")
  expect problem_on_saving(tab) == "For rising odds, enter both the first draw and the rise."
  tab.type("Odds rise from draw", "91")
  expect problem_on_saving(tab) == "The odds can't start to rise after the guarantee."
  tab.type("Odds rise from draw", "70")
  tab.type("Draws in pack 1", "10")
  expect problem_on_saving(tab) == "Each pack needs both its draws and its price."
  tab.click("Remove pack 1")

  // A guarantee that can't be read mustn't be saved as no guarantee.
  tab.type("Guaranteed on draw", "ninety")
  tab.click("Save pool")
  tab.click("Cancel")
  expect tab.count(css(".pool")) == 3
}

test "a pool that follows another needs both of its chances, and a counter to carry" {
  tab = open_sample()
  saved = tab.stored(:local, "record")
  tab.click("More for Ember Waltz")
  tab.click("Add the pool that follows it")
  tab.type("Name", "B")
  tab.type("Chance on each draw (%)", "")
  expect problem_on_saving(tab) == "Enter the chance of a prize."
  tab.type("Chance on each draw (%)", "0.6")
  tab.type("Chance that a prize is featured (%)", "")
  expect problem_on_saving(tab) == "Enter the chance that a prize is the featured one."
  tab.type("Chance that a prize is featured (%)", "50")
  tab.click("Carry over: Misses")
  tab.click("Carry over: Other prizes in a row")
  expect problem_on_saving(tab) == "Tick what carries over, or choose no pool."
  expect tab.stored(:local, "record") == saved
}

// --- Correcting, ending and deleting ---

test "corrected rules recount the log, and removing a pack leaves the others as they were" {
  tab = open_sample()
  edit_idols(tab)
  tab.type("Misses reset on", "Only the featured prize")
  tab.type("Given as a gift every (draws)", "300")
  tab.click("Remove pack 1")
  expect tab.value("Price of pack 1") == "19.99"
  tab.click("Save pool")
  expect card(tab, "Harbor Idols") == ["183", "3%", "25%", "No guarantee", "270 draws"]
}

test "a pool can be ended, reopened and deleted, unless another carries on from it" {
  tab = open_sample()
  tab.click("More for Harbor Idols")
  tab.click("Mark as ended")
  expect tab.texts(css(".ended small")) == ["360 draws", "330 draws"]
  tab.click("More for Moonlit Vanguard")
  tab.click("Reopen")
  for name in ["Moonlit Vanguard", "Starforged Arms"] {
    tab.click("More for {name}")
    tab.click("Delete")
    tab.click("Delete pool")
  }

  expect tab.has_text(css(".toast[data-kind=error]"), "Ember Waltz carries its counters on")
  expect tab.texts(css(".pool h2")) == ["Moonlit Vanguard", "Ember Waltz"]
}

test "the address of a pool that has gone says so" {
  expect open_tab("/pools/7").is_visible("There's no such pool")
}

// --- Two tabs ---

test "a form that was left open doesn't put back the odds that another tab corrected" {
  tab = open_sample()
  edit_idols(tab)
  other = open_tab("/")
  edit_idols(other)
  other.type("Chance on each draw (%)", "5")
  other.click("Save pool")
  tab.type("Featured prize", "Mio")
  tab.click("Save pool")
  expect card(other, "Harbor Idols")[1] == "5%"
  expect tab.has_text(css(".toast[data-kind=error]"), "has changed")
  expect tab.value("Featured prize") == "Mio"
}

test "a pool that another tab has only ended can still be corrected, and stays ended" {
  tab = open_sample()
  edit_idols(tab)
  other = open_tab("/")
  other.click("More for Harbor Idols")
  other.click("Mark as ended")
  tab.type("Name", "Old Idols")
  tab.click("Save pool")
  expect tab.has_text(css(".ended"), "Old Idols")
}

test "agreeing to delete one pool doesn't delete another that has since been given its id" {
  tab = open_sample()
  tab.click("More for Ember Waltz")
  tab.click("Add the pool that follows it")
  tab.type("Name", "A slip")
  tab.click("Save pool")
  other = open_tab("/")
  other.click("More for A slip")
  other.click("Delete")
  tab.click("Undo")
  tab.click("Add a pool")
  tab.type("Name", "Frost Parade")
  tab.click("Save pool")
  other.click("Delete pool")
  expect tab.texts(css(".pool h2")).has("Frost Parade")
}
