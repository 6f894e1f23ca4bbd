import test_tabs { css, open_tab }
import ../helpers { limit_bar, log_purchase, set_draws, set_first_limit, set_tax_rate }

with test_tabs

test "a saved record that can't be read is reported, and the sample isn't offered in its place" {
  tab = open_tab("/")
  expect tab.is_visible("Explore a sample")
  tab.store(:local, "record", "not a record")
  expect tab.has_text(css("[role=alert]"), "couldn't be read")
  expect not tab.is_visible("Explore a sample")
}

test "the sample isn't offered in place of a record that has purchases" {
  tab = open_tab("/spending")
  log_purchase(tab, "5")
  expect limit_bar(tab) == ["No limit is set, so plans buy nothing", "$5.00 spent this month"]
  tab.click("Pools")
  expect not tab.is_visible("Explore a sample")
}

test "the sample isn't offered in place of a limit of zero" {
  tab = open_tab("/spending")
  set_first_limit(tab, "0")
  tab.click("Pools")
  expect not tab.is_visible("Explore a sample")
}

test "the sample isn't offered in place of a tax rate" {
  tab = open_tab("/")
  set_tax_rate(tab, "8.25")
  tab.click("Pools")
  expect not tab.is_visible("Explore a sample")
}

test "the sample isn't offered in place of her free draws" {
  tab = open_tab("/")
  expect tab.is_visible("Explore a sample")
  tab.click("Wishes")
  set_draws(tab, 10)
  tab.click("Pools")
  expect not tab.is_visible("Explore a sample")
}
