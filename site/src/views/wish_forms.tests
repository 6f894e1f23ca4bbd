import test_tabs { BrowserTab, css, open_tab, wait }
import ../helpers { add_wish, open_record, save_wish, set_draws, wish_column }
import ../rules/helpers as logs { record_of, rising }
import ../rules/pool { Pool }

with test_tabs

fn open_wishes() -> BrowserTab {
  pools = ["A", "B", "C", "D", "E", "F"].map(name => Pool { id: 0, name, rules: rising })
  tab = open_record(record_of(pools, []))
  tab.click("Wishes")
  tab
}

// The newest one.
fn refusal(tab: BrowserTab) -> Text? {
  tab.texts(css(".toast[data-kind=error] > :not(button)")).first()
}

fn free_draws(tab: BrowserTab) -> List<Text> { tab.texts(css(".free-draws p > *")) }

// --- Wishes ---

test "wishes are listed by last day and then as added, and can be corrected and deleted" {
  tab = open_wishes()
  expect tab.is_visible("You haven't added any wishes.")
  add_wish(tab, "C", "2027-03-20")
  add_wish(tab, "B", "2027-03-10", copies: 3)
  add_wish(tab, "A", "2027-03-20")
  expect wish_column(tab, 1) == ["B", "C", "A"]
  expect wish_column(tab, 2)[0] == "3 × the featured prize"
  expect wish_column(tab, 3) == ["Mar 10, 2027", "Mar 20, 2027", "Mar 20, 2027"]
  tab.click("Correct the wish in B")
  expect [tab.value("Copies wanted"), tab.value("Last day")] == ["3", "2027-03-10"]
  save_wish(tab, "D", "2027-03-20")
  expect wish_column(tab, 1) == ["C", "D", "A"]
  tab.click("Delete the wish in C")
  expect wish_column(tab, 1) == ["D", "A"]
  tab.click("Undo")
  tab.reload()
  expect wish_column(tab, 1) == ["C", "D", "A"]
}

test "with no pools there's nothing to wish in" {
  tab = open_tab("/")
  tab.click("Wishes")
  expect tab.is_visible("There's no open pool to wish in.") and not tab.is_visible("Add a wish")
}

test "a wish that isn't allowed is refused, with the reason" {
  tab = open_wishes()
  add_wish(tab, "A", "2028-02-29")
  tab.click("Add a wish")
  for (pool, last_day, reason) in [
    ("B", "2027-02-28", "Choose a last day from today to 365 days on."),
    ("B", "", "Choose a last day."),
    ("B", "2028-03-01", "Choose a last day from today to 365 days on."),
    ("A", "2027-03-01", "That pool already has a wish. Correct that one, or choose another pool."),
  ] {
    save_wish(tab, pool, last_day)
    expect refusal(tab) == reason and wish_column(tab, 1) == ["A"]
  }
}

test "a form that's left open past midnight doesn't save a wish for yesterday" {
  wait(15h - 1s)
  tab = open_wishes()
  tab.click("Add a wish")
  wait(2s)
  save_wish(tab, "A", "2027-03-01")
  expect refusal(tab) == "Choose a last day from today to 365 days on."
}

test "a wish whose pool has ended says so, and can only be moved to an open pool" {
  tab = open_wishes()
  add_wish(tab, "A", "2027-03-10")
  tab.click("Pools")
  tab.click("More for A")
  tab.click("Mark as ended")
  tab.click("Wishes")
  expect wish_column(tab, 4) == ["Ended"]
  tab.click("Correct the wish in A")
  tab.click("Save wish")
  expect refusal(tab) == "That pool has ended. A wish needs an open pool."
  save_wish(tab, "B", "2027-03-10")
  expect wish_column(tab, 1) == ["B"]
}

// --- Her free draws ---

test "her draws are saved within their limits, and can be undone" {
  tab = open_wishes()
  set_draws(tab, 5000, weekly: 500)
  (in_hand, weekly) = each((5001, 0), (-1, 0), (0, 501), (0, -1))
  set_draws(tab, in_hand, weekly: weekly)
  tab.click("Cancel")
  expect free_draws(tab) == ["5,000 draws in hand", "500 free a week"]
  tab.click("Undo")
  expect free_draws(tab) == ["0 draws in hand", "0 free a week"]
}

// --- Two tabs ---

const changed = "That has changed since you opened it, so it's been left as it is. Open it again."

test "a form that was left open doesn't undo what another tab did to that wish" {
  tab = open_wishes()
  add_wish(tab, "A", "2027-03-10")
  tab.click("Correct the wish in A")
  other = open_tab("/wishes")
  other.click("Correct the wish in A")
  save_wish(other, "A", "2027-03-12")
  tab.click("Save wish")
  expect refusal(tab) == changed and wish_column(other, 3) == ["Mar 12, 2027"]
  other.click("Delete the wish in A")
  tab.click("Save wish")
  expect refusal(tab) == "That has been deleted, perhaps in another tab."
  expect wish_column(other, 1).is_empty()
}

test "a form that was left open doesn't undo what another tab did to her draws" {
  tab = open_wishes()
  tab.click("Change draws")
  set_draws(open_tab("/wishes"), 7)
  tab.type("Free draws a week", "3")
  tab.click("Save draws")
  expect refusal(tab) == changed and free_draws(tab) == ["7 draws in hand", "0 free a week"]
}
