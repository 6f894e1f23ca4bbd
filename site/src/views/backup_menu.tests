import json
import test_tabs { BrowserTab, css, open_tab, wait }
import ../helpers {
  add_pool, add_wish, card, choose_backup, download_backup, log_purchase, open_record, open_sample,
  restore_backup,
}
import ../rules/helpers as logs { record_of, rising }
import ../rules/pool { Pool }

with test_tabs

fn ask_to_erase(tab: BrowserTab) {
  tab.click("Backup")
  tab.click("Erase everything")
}

fn erase_everything(tab: BrowserTab) {
  ask_to_erase(tab)
  tab.click("Erase")
}

// Every text in the browser's storage.
fn all_stored(tab: BrowserTab) -> List<Text> {
  areas: List<test_tabs.TabStorageArea> = [:local, :session, :device, :tab, :unsent]
  areas.flat_map(area => tab.stored_keys(area).filter_map(key => tab.stored(area, key)))
}

fn is_stored(tab: BrowserTab, words: Str) -> Bool { all_stored(tab).any(it => it.contains(words)) }

fn is_warned(tab: BrowserTab) -> Bool { tab.is_visible(css("main > [role=alert]")) }

// Cuts the end off the saved record, and gives what's left.
fn damage(tab: BrowserTab) -> ignorable Text {
  saved = tab.stored(:local, "record") else panic("a record is saved")
  damaged = saved.first_bytes(saved.size - 9)
  tab.store(:local, "record", damaged)
  damaged
}

fn question(tab: BrowserTab) -> Text { tab.texts(css("dialog p")).join(" ") }

// --- Downloading and restoring ---

test "a backup brings the whole record to another browser" {
  tab = open_sample()
  tab.click("+1 miss in Ember Waltz")
  backup = download_backup(tab)
  phone = open_tab("/", browser: "phone")
  choose_backup(phone, backup)
  expect phone.has_text(css("dialog"), "It has 4 pools, 15 batches, 7 purchases and 2 wishes.")
  expect phone.has_text(css("dialog"), "It will replace your 0 pools, 0 batches and 0 purchases.")
  phone.click("Restore")
  expect card(phone, "Ember Waltz")[0] == "59" and phone.is_visible("$45.01 left")
}

test "a file that isn't a backup changes nothing" {
  tab = open_sample()
  choose_backup(tab, `{"name": "something else"}`)
  expect tab.has_text(css(".toast[data-kind=error]"), "isn't a backup")
  expect tab.count(css(".pool")) == 3
}

test "a backup of a record that can't be read has that record's text" {
  tab = open_tab("/")
  damaged = `{"next_id": 2, "pools": [{"id": 1, "name": "Mine", "rules": {"base": 0}}]}`
  tab.store(:local, "record", damaged)
  expect download_backup(tab) == damaged
}

test "a tab that had the record before it was damaged backs up that version" {
  tab = open_sample()
  saved = tab.stored(:local, "record")
  tab.store(:local, "record", "damaged")
  expect download_backup(tab) == saved
}

test "whatever is saved, a backup has all of it" (cut_from: u16, cut: u8, put: Text) {
  set_time_limit(120s)
  tab = open_sample()
  saved = tab.stored(:local, "record") else panic("the sample is saved")
  from = Int(cut_from) % saved.size
  text = (saved.bytes[..from] + put.bytes + saved.bytes[min(from + cut, saved.size)..]).utf8_lossy()
  tab.store(:local, "record", text)
  tab.reload()
  backup = download_backup(tab)
  if json.try_decode<Record>(text) is some(record) {
    expect json.try_decode<Record>(backup) == record
  } else {
    expect backup == text
  }
}

test "a backup takes the place of a damaged record, even if it has just what the page showed" {
  tab = open_sample()
  is_reloaded = each(false, true)
  damage(tab)
  if is_reloaded { tab.reload() }
  restore_backup(tab, if is_reloaded { json.encode(Record()) } else { download_backup(tab) })
  expect not is_warned(tab)
  tab.reload()
  expect not is_warned(tab) and tab.count(css(".pool")) == if is_reloaded { 0 } else { 3 }
}

// --- What erasing leaves ---

const older_record = """
  \{"pools":[],"batches":[],"purchases":[\{"id":1,"date":"2027-01-02","amount":4.99,"note":"secret"}],
  "limit":\{"amount":0.00,"period":"month"},"currency":"usd","is_sample":false,"next_id":2}
  """

test "erasing asks first, and can be undone" {
  tab = open_sample()
  ask_to_erase(tab)
  tab.click("Cancel")
  expect tab.count(css(".pool")) == 3
  erase_everything(tab)
  expect tab.count(css(".pool")) == 0
  tab.click("Undo")
  expect tab.count(css(".pool")) == 3
}

test "erasing a record that can't be read removes it, and the warning" {
  tab = open_sample()
  damaged = damage(tab)
  tab.reload()
  ask_to_erase(tab)
  tab.click("Cancel")
  expect is_warned(tab) and is_stored(tab, "Ember Waltz") and download_backup(tab) == damaged
  erase_everything(tab)
  for _ in 0..2 {
    expect not is_warned(tab) and not is_stored(tab, "Ember Waltz")
    expect not download_backup(tab).contains("Ember Waltz")
    tab.reload()
  }
}

test "erasing removes a damaged record that a purchase or a backup has since replaced" {
  tab = open_sample()
  damage(tab)
  tab.reload()
  if each(true, false) {
    tab.click("Spending")
    log_purchase(tab, "5")
  } else {
    restore_backup(tab, json.encode(record_of([Pool { id: 0, name: "A", rules: rising }], [])))
  }

  erase_everything(tab)
  expect not is_stored(tab, "Ember Waltz")
}

test "erasing an older record leaves no copy, and can be undone and redone" {
  tab = open_tab("/")
  tab.store(:local, "record", older_record)
  tab.reload()
  erase_everything(tab)
  expect not is_stored(tab, "secret")
  if each(true, false) {
    tab.reload()
  } else {
    tab.click("Undo")
    tab.click("Spending")
    expect tab.texts(css("tbody td"))[..3] == ["Jan 2, 2027", "secret", "$4.99"]
    expect is_stored(tab, "secret")
    tab.click("Redo")
  }

  expect not is_stored(tab, "secret")
}

test "erasing works when storage is full" {
  tab = open_sample()
  if each(false, true) { damage(tab) }
  tab.set_storage_full(true)
  if each(false, true) { tab.click("+1 miss in Ember Waltz") }
  erase_everything(tab)
  expect all_stored(tab).is_empty() and not is_warned(tab)
}

type Past =
  | added_a_pool
  | restored
  | erased
  | undone
  | redone
  | reloaded
  | damaged
  | older
  | newer
  | out_of_room

type Pasts = List<Past> where it.size <= 6

fn live_through(tab: BrowserTab, past: Past, number: Int) {
  match past {
    :added_a_pool => {
      tab.click(css("main a[href='/new-pool']"))
      tab.type("Name", "Pool {number}")
      tab.click("Save pool")
    }
    :restored => restore_backup(tab, older_record)
    :erased => erase_everything(tab)
    :undone => if tab.is_enabled("Undo") { tab.click("Undo") }
    :redone => if tab.is_enabled("Redo") { tab.click("Redo") }
    :reloaded => tab.reload()
    :damaged => tab.store(:local, "record", "secret")
    :older => tab.store(:local, "record", older_record)
    :newer => tab.store(:local, "record", `{"next_id": 1, "diary": "secret"}`)
    :out_of_room => tab.set_storage_full(true)
  }
}

fn expect_nothing_of_hers(tab: BrowserTab) {
  blank = json.encode(Record())
  expect all_stored(tab).all(text => text == blank)
  expect download_backup(tab) == blank and not is_warned(tab)
}

test "whatever came before, erasing leaves nothing of hers, and Undo does as it said" (
  pasts: Pasts,
) {
  set_time_limit(240s)
  tab = open_tab("/")
  other = open_tab("/")
  for number, past in pasts { live_through(tab, past, number) }

  (hers, was_readable) = (download_backup(tab), not is_warned(tab))
  ask_to_erase(tab)
  expect question(tab).contains("You can undo this") == was_readable
  tab.click("Erase")
  expect_nothing_of_hers(tab)
  expect_nothing_of_hers(other)
  if was_readable and hers != json.encode(Record()) {
    tab.click("Undo")
    expect download_backup(tab) == hers
    tab.click("Redo")
    expect_nothing_of_hers(tab)
  }

  tab.reload()
  expect_nothing_of_hers(tab)
}

// --- What the questions promise ---

test "the erase question counts wishes, if there are any" {
  tab = open_record(record_of(["A", "B"].map(name => Pool { id: 0, name, rules: rising }), []))
  tab.click("Wishes")
  add_wish(tab, "A", "2027-03-10", copies: 7)
  ask_to_erase(tab)
  expect tab.has_text(css("dialog"), "That's 2 pools, 0 batches, 0 purchases and 1 wish.")
  tab.click("Cancel")
  tab.click("Delete the wish in A")
  ask_to_erase(tab)
  expect tab.has_text(css("dialog"), "That's 2 pools, 0 batches and 0 purchases.")
}

test "the erase question gives Undo's limits, and Undo works up to them" {
  set_time_limit(120s)
  tab = open_sample()
  tab.click("+1 miss in Ember Waltz")
  hers = download_backup(tab)
  ask_to_erase(tab)
  expect question(tab)
    == "That's 4 pools, 15 batches, 7 purchases and 2 wishes. You can undo this until you close or "
      + "reload the page, change something in another tab, or make 50 more changes. To be safe, "
      + "download a backup first."
  tab.click("Erase")
  add_pool(tab, "A")
  for _ in 0..48 { tab.click("+1 miss in A") }
  for _ in 0..50 { tab.click("Undo") }

  expect download_backup(tab) == hers
}

const no_way_back = "Your saved record couldn't be read, and Undo won't bring it back. To keep it, download a backup first."

test "if the record can't be read, neither question counts it or promises Undo" {
  tab = open_sample()
  backup = download_backup(tab)
  damage(tab)
  if each(true, false) { tab.reload() }
  ask_to_erase(tab)
  expect question(tab) == no_way_back
  tab.click("Cancel")
  choose_backup(tab, backup)
  expect question(tab) == "It has 4 pools, 14 batches, 7 purchases and 2 wishes. {no_way_back}"
}

type Later = nothing | other_screens | other_tab_looks | other_tab_changes | reload | changes

test "Undo brings an erased record back, unless she did something that the question named" {
  set_time_limit(120s)
  tab = open_sample()
  hers = download_backup(tab)
  ask_to_erase(tab)
  said = question(tab)
  tab.click("Erase")
  var is_warned_of = false
  match each(Later.all) {
    :nothing => wait(24h)
    :other_screens => {
      tab.click("Plan")
      tab.back()
    }
    :other_tab_looks => open_tab("/plan").reload()
    :other_tab_changes => {
      add_pool(open_tab("/"), "A")
      is_warned_of = said.contains("change something in another tab")
    }
    :reload => {
      tab.reload()
      is_warned_of = said.contains("reload the page")
    }
    :changes => {
      count = each(49, 50)
      add_pool(tab, "A")
      for _ in 1..count { tab.click("+1 miss in A") }

      is_warned_of = said.contains("make {count} more changes")
    }
  }

  while tab.is_enabled("Undo") and not is_stored(tab, "Ember Waltz") { tab.click("Undo") }

  expect (download_backup(tab) == hers) != is_warned_of
}
