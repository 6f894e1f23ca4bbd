import test_tabs { css, open_tab, wait }
import ./helpers {
  card, headline, log_purchase, open_sample, set_draws, set_first_limit, set_tax_rate, worst_case,
}

with test_tabs

test "README.md's example gives the figures that it shows, on any date" {
  set_time_limit(120s)
  wait(24h * each(0, 305, 365))
  tab = open_tab("/")
  tab.click("Describe your first pool")
  tab.type("Name", "Spring")
  tab.type("Draws in pack 1", "10")
  tab.type("Price of pack 1", "15")
  tab.click("Save pool")
  tab.click("Log draws in Spring")
  tab.type("Draws", "30")
  tab.click("Draw 10: miss")
  tab.click("Draw 10: featured prize")
  tab.click("Save draws")
  tab.click("+10 misses in Spring")
  expect card(tab, "Spring") == ["30", "0.6%", "100%", "60 draws", "60 draws"]
  set_first_limit(tab, "75")
  tab.click("Plan")

  // Draws 31 to 73 are at 0.6%, and 74 to 80 rise: 1 − 0.994⁴³ × 0.934 × 0.874 × … × 0.574.
  expect headline(tab) == "90.2% chance of the featured prize within 50 draws, for $75.00"
  expect tab.texts(css(".shopping li")) == ["5 × 10 draws $75.00"]
  expect worst_case(tab)
    == ["60 draws, costing $90.00", "That's $15.00 more than your limit has left."]
  tab.type("Draws in hand", "10")
  expect headline(tab) == "100% chance of the featured prize within 60 draws, for $75.00"
}

// --- The frame ---

test "an unknown address says so, and links back to the pools" {
  tab = open_tab("/nowhere")
  expect tab.is_visible("There's nothing at this address.")
  tab.click("Back to your pools")
  expect tab.address() == "/"
}

test "every screen fits a small phone" {
  tab = open_sample()
  tab.resize(340, 700)
  for screen in ["Plan", "Wishes", "Luck", "Log", "Spending", "Pools", "Add a pool"] {
    tab.click(screen)
    expect not tab.overflows_horizontally(css("html"))
  }
}

test "the top bar stays on one line on a tablet" {
  tab = open_tab("/")
  for width in [769, 896, 897] {
    tab.resize(width, 700)
    expect tab.bounding_box(css(".brand")).height < 30.0
  }
}

test "nothing that's clicked or typed makes the page panic" {
  set_time_limit(120s)
  tab = open_sample()
  tab.visit(each("/", "/plan", "/wishes", "/new-pool?after=99"))
  tab.run_random_steps(25)
}

// --- Saving and dates ---

test "a saved record whose next id means unsaved is reported as unreadable" {
  tab = open_tab("/")
  tab.store(:local, "record", `{"next_id": 1125899906842624}`)
  expect tab.is_visible(css("[role=alert]"))
}

test "a change that the browser couldn't save isn't announced as saved" {
  tab = open_sample()
  tab.click("+1 miss in Ember Waltz")
  expect tab.is_visible("Logged 1 miss.")
  tab.set_storage_full(true)
  tab.click("+10 misses in Ember Waltz")
  expect not tab.is_visible("Logged 10 misses.")
}

type Entry = one_miss | ten_misses | from_a_card | from_the_log | purchase

test "whatever she logs has the date that the device then has" {
  entry = each(Entry.all)
  before_midnight = each(1s, 20s, 100s)
  open_sample().close()
  wait(15h - before_midnight)
  tab = open_tab(if entry == :from_the_log { "/log" } else { "/" })
  wait(before_midnight + 1s)
  match entry {
    :one_miss => tab.click("+1 miss in Ember Waltz")
    :ten_misses => tab.click("+10 misses in Ember Waltz")
    :from_a_card => tab.click("Log draws in Ember Waltz")
    :from_the_log => tab.click("Log draws")
    :purchase => log_purchase(tab, "5")
  }

  if entry is :from_a_card | :from_the_log { tab.click("Save draws") }
  tab.click(if entry == :purchase { "Spending" } else { "Log" })
  expect tab.texts(css("tbody tr:nth-of-type(1) td")).has("Mar 2, 2027")
}

// --- Clearing the sample ---

test "clearing the sample can be undone and redone, and the record outlasts a reload" {
  tab = open_sample()
  tab.click("Clear it and start my own")
  expect tab.count(css(".pool")) == 0
  tab.click("Undo")
  tab.click("Redo")
  expect tab.count(css(".pool")) == 0
  tab.click("Undo")
  tab.reload()
  expect tab.count(css(".pool")) == 3 and tab.is_disabled("Undo")
}

test "a pool of her own isn't cleared with the sample until she agrees" {
  tab = open_sample()
  tab.click("Add a pool")
  tab.type("Name", "Mine")
  tab.click("Save pool")
  tab.click("Clear it and start my own")
  expect tab.count(css(".pool")) == 4
  tab.click("Erase")
  expect tab.count(css(".pool")) == 0
}

type Touch = draws | purchase | limit | rules | ending | deletion | wish | free_draws | tax_rate

test "no change that she has made to the sample is cleared until she agrees" {
  tab = open_sample()
  match each(Touch.all) {
    :draws => tab.click("+1 miss in Ember Waltz")
    :purchase => log_purchase(tab, "5")
    :limit => {
      tab.click("Change limit")
      tab.type("At most", "20")
      tab.click("Save limit")
    }
    :rules => {
      tab.click("More for Harbor Idols")
      tab.click("Edit rules and prices")
      tab.type("Chance on each draw (%)", "2")
      tab.click("Save pool")
    }
    :ending => {
      tab.click("More for Harbor Idols")
      tab.click("Mark as ended")
    }
    :deletion => {
      tab.click("Spending")
      tab.click("Delete $14.99 on Mar 1, 2027")
    }
    :wish => {
      tab.click("Wishes")
      tab.click("Delete the wish in Ember Waltz")
    }
    :free_draws => {
      tab.click("Wishes")
      set_draws(tab, 10)
    }
    :tax_rate => set_tax_rate(tab, "8.25")
  }

  hers = tab.stored(:local, "record")
  tab.click("Clear it and start my own")
  expect tab.stored(:local, "record") == hers
  tab.click("Cancel")
  expect tab.stored(:local, "record") == hers
}
