import test_tabs { BrowserTab, css, open_tab }
import ../helpers { card, open_sample }

with test_tabs

fn row(tab: BrowserTab, place: Int) -> List<Text> {
  tab.texts(css("tbody tr:nth-of-type({place}) td"))[..5]
}

test "the newest batch is first, with the misses that it left" {
  tab = open_sample(screen: "Log")
  expect row(tab, 1) == ["14", "Feb 28, 2027", "Ember Waltz", "10", "58"]
  expect row(tab, 2) == ["13", "Feb 25, 2027", "Starforged Arms", "20", "64"]
  expect tab.texts(css("tbody tr:nth-of-type(7) .prize"))
    == ["Other on draw 12", "Featured on draw 47", "Gift on draw 100"]
}

test "correcting a prize in an ended pool changes the counters that were carried on" {
  tab = open_sample(screen: "Log")
  tab.click("Delete batch 10")
  tab.click("Correct batch 6")
  tab.click("Draw 74: featured prize")
  tab.click("Draw 74: other prize")
  tab.click("Draw 75: miss")
  tab.click("Save draws")
  tab.click("Pools")
  expect card(tab, "Ember Waltz")[..3] == ["65", "0.6%", "50%"]
}

test "a deletion that makes a later batch break a guarantee is marked, until it's undone" {
  tab = open_sample(screen: "Log")

  // Without this batch's featured prize, two other prizes come in a row.
  tab.click("Delete batch 6")
  expect tab.texts(css(".badge.danger")) == ["Draw 22 breaks a guarantee"]
  tab.click("Undo")
  expect tab.count(css(".badge.danger")) == 0
}

test "an empty log says that nothing has been logged" {
  expect open_tab("/log").is_visible("You haven't logged any draws yet.")
}

test "a correction doesn't replace another batch that has since been given its id" {
  tab = open_sample()
  tab.click("+10 misses in Harbor Idols")
  other = open_tab("/log")
  other.click("Correct batch 15")
  tab.click("Undo")
  tab.click("Log draws in Ember Waltz")
  tab.click("Draw 3: miss")
  tab.click("Save draws")
  other.click("Save draws")
  expect card(tab, "Ember Waltz")[0] == "7"
  expect other.has_text(css(".toast[data-kind=error]"), "has changed")
}
