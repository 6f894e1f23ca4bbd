import test_tabs { BrowserTab, css, open_tab }
import ../helpers { add_pool }
import ../rules/record { read_backup }

with test_tabs

// `opener` is the button that opens the form. Plan has no form, and nothing to save.
table Form | address: Str | opener: Str       | save: Str {
  pool     | "/pools/1"   | ""                | "Save pool"
  batch    | "/"          | "Log draws in A"  | "Save draws"
  purchase | "/"          | "Log a purchase"  | "Save purchase"
  limit    | "/"          | "Set a limit"     | "Save limit"
  tax      | "/spending"  | "Change tax rate" | "Save tax rate"
  draws    | "/wishes"    | "Change draws"    | "Save draws"
  plan     | "/plan"      | ""                | ""
}

fn open_form(form: Form) -> BrowserTab {
  tab = open_tab("/")
  add_pool(tab, "A")
  tab.visit(form.address)
  if not form.opener.is_empty() { tab.click(form.opener) }
  tab
}

// Tries to save, and gives what she's told.
fn refusal_on_saving(tab: BrowserTab, form: Form) -> Text {
  saved = tab.stored(:local, "record")
  if not form.save.is_empty() { tab.click(form.save) }
  expect tab.stored(:local, "record") == saved
  tab.texts(css(".field-error, .alert.danger")).join(" ")
}

test "a number that's out of range is refused with the range" {
  set_time_limit(120s)
  (form, field, typed, range) = each(
    (Form.pool, "Guaranteed on draw", "1200", "1 to 1000"),
    (Form.pool, "Chance on each draw (%)", "101", "above 0, up to 100"),
    (Form.pool, "Price of pack 1", "0", "above 0, up to 1,000,000,000"),
    (Form.batch, "Draws", "301", "1 to 300"),
    (Form.limit, "At most", "-5", "0 to 1,000,000,000"),
    (Form.draws, "Free draws a week", "501", "0 to 500"),
    (Form.draws, "Draws in hand", "5001", "0 to 5000"),
    (Form.plan, "Draws in hand", "5001", "0 to 5000"),
  )

  tab = open_form(form)
  tab.type(field, typed)
  expect refusal_on_saving(tab, form).contains(range)
}

test "refused entries outlast adding and removing a pack, and can then be put right" {
  tab = open_form(:pool)
  tab.type("Guaranteed on draw", "1200")
  tab.type("Draws in pack 1", "10")
  tab.type("Price of pack 1", "$14.99")
  for button in ["Add a pack", "Remove pack 2"] {
    tab.click(button)
    expect tab.value("Guaranteed on draw") == "1200" and tab.value("Price of pack 1") == "$14.99"
    expect refusal_on_saving(tab, :pool).contains("1 to 1000")
  }

  tab.type("Guaranteed on draw", "90")
  tab.type("Price of pack 1", "14.99")
  tab.click("Save pool")
  pool = read_backup(tab.stored(:local, "record") else "")?.pool(1) else panic("A is saved")
  expect pool.rules.guarantee == 90
  expect pool.packs.map(pack => "{pack.draws} for {pack.price}") == ["10 for 14.99"]
}
