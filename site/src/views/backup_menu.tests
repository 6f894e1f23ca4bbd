import json
import test_tabs { css, open_tab }
import ../helpers { add_wish, card, open_record, open_sample }
import ../rules/helpers as logs { record_of, rising }
import ../rules/pool { Pool }

with test_tabs

test "a backup brings the whole record to another browser" {
  tab = open_sample()
  tab.click("+1 miss in Ember Waltz")
  tab.click("Backup")
  tab.click("Download a backup")
  backup = tab.downloads()[0]

  phone = open_tab("/", browser: "phone")
  phone.add_file("backup.json", "application/json", backup.body)
  phone.click("Backup")
  phone.type(css("input[type=file]"), "backup.json")
  expect phone.has_text(css("dialog"), "It has 4 pools, 15 batches, 7 purchases and 2 wishes.")
  expect phone.has_text(css("dialog"), "It will replace your 0 pools, 0 batches and 0 purchases.")
  phone.click("Restore")
  expect card(phone, "Ember Waltz")[0] == "59" and phone.is_visible("$45.01 left")
}

test "a file that isn't a backup changes nothing" {
  tab = open_sample()
  tab.add_file("other.json", "application/json", `{"name": "something else"}`.bytes)
  tab.click("Backup")
  tab.type(css("input[type=file]"), "other.json")
  expect tab.has_text(css(".toast[data-kind=error]"), "isn't a backup")
  expect tab.count(css(".pool")) == 3
}

test "erasing asks first, and can be undone" {
  tab = open_sample()
  tab.click("Backup")
  tab.click("Erase everything")
  tab.click("Cancel")
  expect tab.count(css(".pool")) == 3
  tab.click("Backup")
  tab.click("Erase everything")
  tab.click("Erase")
  expect tab.count(css(".pool")) == 0
  tab.click("Undo")
  expect tab.count(css(".pool")) == 3
}

test "the question counts wishes, if there are any" {
  tab = open_record(record_of(["A", "B"].map(name => Pool { id: 0, name, rules: rising }), []))
  tab.click("Wishes")
  add_wish(tab, "A", "2027-03-10", copies: 7)
  tab.click("Backup")
  tab.click("Erase everything")
  expect tab.has_text(css("dialog"), "That's 2 pools, 0 batches, 0 purchases and 1 wish.")
  tab.click("Cancel")
  tab.click("Delete the wish in A")
  tab.click("Backup")
  tab.click("Erase everything")
  expect tab.has_text(css("dialog"), "That's 2 pools, 0 batches and 0 purchases.")
}

test "a backup of a record that can't be read has that record's text" {
  tab = open_tab("/")
  damaged = `{"next_id": 2, "pools": [{"id": 1, "name": "Mine", "rules": {"base": 0}}]}`
  tab.store(:local, "record", damaged)
  tab.click("Backup")
  tab.click("Download a backup")
  expect tab.downloads()[0].body.utf8() == damaged
}

test "whatever is saved, a backup has all of it" (cut_from: u16, cut: u8, put: Text) {
  set_time_limit(120s)
  tab = open_sample()
  saved = tab.stored(:local, "record") else panic("the sample is saved")
  from = Int(cut_from) % saved.size
  text = (saved.bytes[..from] + put.bytes + saved.bytes[min(from + cut, saved.size)..]).utf8_lossy()
  tab.store(:local, "record", text)
  tab.reload()
  tab.click("Backup")
  tab.click("Download a backup")
  backup = tab.downloads()[0].body.utf8_lossy()
  if json.try_decode<Record>(text) is some(record) {
    expect json.try_decode<Record>(backup) == record
  } else {
    expect backup == text
  }
}

test "a tab that had the record before it was damaged backs up that version" {
  tab = open_sample()
  saved = tab.stored(:local, "record")
  tab.store(:local, "record", "damaged")
  tab.click("Backup")
  tab.click("Download a backup")
  expect tab.downloads()[0].body.utf8() == saved
}
