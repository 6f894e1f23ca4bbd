import test_tabs { BrowserTab, css, open_tab }
import ../helpers { card, open_sample }

with test_tabs

fn open_log() -> BrowserTab {
  tab = open_sample()
  tab.click("Log")
  tab
}

fn row(tab: BrowserTab, place: Int) -> List<Text> {
  tab.texts(css("tbody tr:nth-of-type({place}) td"))[..5]
}

test "the newest batch is first, with the misses that it left" {
  tab = open_log()
  expect row(tab, 1) == ["14", "Feb 28, 2027", "Ember Waltz", "10", "58"]
  expect row(tab, 2) == ["13", "Feb 25, 2027", "Starforged Arms", "20", "64"]
  expect tab.texts(css("tbody tr:nth-of-type(7) .prize"))
    == ["Other on draw 12", "Featured on draw 47", "Gift on draw 100"]
}

test "correcting a prize in an ended pool changes the counters that were carried on" {
  tab = open_log()
  tab.click("Delete batch 10")
  tab.click("Correct batch 6")
  tab.click("Draw 74: featured prize")
  tab.click("Draw 74: other prize")
  tab.click("Draw 75: miss")
  tab.click("Save draws")
  tab.click("Pools")
  expect card(tab, "Ember Waltz")[..3] == ["65", "0.6%", "50%"]
}

test "a deletion that makes a later batch break a guarantee is marked, until it's undone" {
  tab = open_log()

  // Without this batch's featured prize, two other prizes come in a row.
  tab.click("Delete batch 6")
  expect tab.texts(css(".badge.danger")) == ["Draw 22 breaks a guarantee"]
  tab.click("Undo")
  expect tab.count(css(".badge.danger")) == 0
}

test "an empty log says so" {
  expect open_tab("/log").is_visible("You haven't logged any draws yet.")
}
