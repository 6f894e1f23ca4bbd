import json
import test_tabs { BrowserTab, css, open_blank_tab, open_tab }
import time
import ./rules/record { Record }

pub fn open_sample(screen: Str? = none) -> BrowserTab {
  tab = open_tab("/")
  tab.click("Explore a sample")
  if screen is some(link) { tab.click(link) }
  tab
}

// Tests begin on March 1, when it's still February 28 in Honolulu.
pub fn open_in_honolulu(address: Str) -> BrowserTab {
  tab = open_blank_tab()
  tab.set_time_zone("Pacific/Honolulu")
  tab.visit(address)
  tab
}

// In German a comma is the decimal mark, and a point marks thousands.
pub fn open_in_german(address: Str) -> BrowserTab {
  tab = open_blank_tab()
  tab.set_language("de")
  tab.visit(address)
  tab
}

pub fn download_backup(tab: BrowserTab) -> Text {
  tab.click("Backup")
  tab.click("Download a backup")
  tab.downloads().last()?.text() else panic("it was downloaded")
}

// Picks a file to restore, and leaves the question open.
pub fn choose_backup(tab: BrowserTab, backup: [u8]) {
  tab.add_file("backup.json", "application/json", backup)
  tab.click("Backup")
  tab.type(css("input[type=file]"), "backup.json")
}

pub fn restore_backup(tab: BrowserTab, backup: [u8]) {
  choose_backup(tab, backup)
  tab.click("Restore")
}

// Takes a backup to another browser, and gives the tab that it was restored in.
pub fn restore_on_a_phone(tab: BrowserTab) -> BrowserTab {
  backup = download_backup(tab)
  phone = open_tab("/", browser: "phone")
  restore_backup(phone, backup)
  phone
}

pub fn open_record(record: Record) -> BrowserTab {
  tab = open_tab("/")
  restore_backup(tab, json.encode(record))
  tab
}

// Adds a first pool, which has "Rising odds, then a 50/50".
pub fn add_pool(tab: BrowserTab, name: Str) {
  tab.click("Describe your first pool")
  tab.type("Name", name)
  tab.click("Save pool")
}

// The misses on a pool's card, and then the figures beside them.
pub fn card(tab: BrowserTab, name: Str) -> List<Text> {
  tab.texts(css("article[aria-label='{name}'] :is(.misses, dd)"))
}

pub fn days_ago(count: Int) -> Text {
  "{time.date(Clock.now()).plus_days(-count) else panic("that's too long ago")}"
}

pub fn log_purchase(tab: BrowserTab, amount: Str, currency: Str = "USD") {
  tab.click("Log a purchase")
  tab.type("Amount ({currency})", amount)
  tab.click("Save purchase")
}

pub fn set_first_limit(tab: BrowserTab, amount: Str) {
  tab.click("Set a limit")
  tab.type("At most", amount)
  tab.click("Save limit")
}

pub fn set_currency(tab: BrowserTab, code: Str) {
  tab.click("Change limit")
  tab.type("Currency", code)
  tab.click("Save limit")
}

// Goes to Spending, and stays there.
pub fn set_tax_rate(tab: BrowserTab, rate: Str) {
  tab.click("Spending")
  tab.click("Change tax rate")
  tab.type("Tax rate (%)", rate)
  tab.click("Save tax rate")
}

// Fills in the form for a wish that's open, and saves it.
pub fn save_wish(tab: BrowserTab, pool: Str, last_day: Str, copies: Int = 1) {
  tab.type("Pool", pool)
  tab.type("Copies wanted", "{copies}")
  tab.type("Last day", last_day)
  tab.click("Save wish")
}

pub fn add_wish(tab: BrowserTab, pool: Str, last_day: Str, copies: Int = 1) {
  tab.click("Add a wish")
  save_wish(tab, pool, last_day, copies: copies)
}

pub fn set_draws(tab: BrowserTab, in_hand: Int, weekly: Int = 0) {
  tab.click("Change draws")
  tab.type("Draws in hand", "{in_hand}")
  tab.type("Free draws a week", "{weekly}")
  tab.click("Save draws")
}

// One of the wish list's columns, which count from 1.
pub fn wish_column(tab: BrowserTab, column: Int) -> List<Text> {
  tab.texts(css(".wishes tbody td:nth-child({column})"))
}

// On Plan or Wishes, the chance and the words after it.
pub fn headline(tab: BrowserTab) -> Text { tab.texts(css(".headline :is(strong, p)")).join(" ") }

// On Plan or Wishes, the worst case's figure and the remark under it.
pub fn worst_case(tab: BrowserTab) -> List<Text> { tab.texts(css(".worst > :not(h2)")) }

pub fn limit_bar(tab: BrowserTab) -> List<Text> { tab.texts(css(".limit p > *")) }
