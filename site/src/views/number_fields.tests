import test_tabs { BrowserTab, css, open_tab }
import ../helpers { add_pool, open_in_german }
import ../rules/backup { read_backup }

with test_tabs

// `opener` is the button that opens the form. Plan has no form, and nothing to save.
table Form | address: Str | opener: Str       | save: Str {
  pool     | "/pools/1"   | ""                | "Save pool"
  batch    | "/"          | "Log draws in A"  | "Save draws"
  purchase | "/"          | "Log a purchase"  | "Save purchase"
  limit    | "/"          | "Set a limit"     | "Save limit"
  tax      | "/spending"  | "Change tax rate" | "Save tax rate"
  draws    | "/wishes"    | "Change draws"    | "Save draws"
  plan     | "/plan"      | ""                | ""
}

fn open_form(form: Form) -> BrowserTab {
  tab = open_tab("/")
  add_pool(tab, "A")
  tab.visit(form.address)
  if not form.opener.is_empty() { tab.click(form.opener) }
  tab
}

// Tries to save, and gives what she's told.
fn refusal_on_saving(tab: BrowserTab, form: Form) -> Text {
  saved = tab.stored(:local, "record")
  if not form.save.is_empty() { tab.click(form.save) }
  expect tab.stored(:local, "record") == saved
  tab.texts(css(".field-error, .alert.danger")).join(" ")
}

// --- What a refusal says ---

test "a number that's out of range is refused with the range" {
  set_time_limit(120s)
  (form, field, typed, range) = each(
    (Form.pool, "Guaranteed on draw", "1200", "1 to 1000"),
    (Form.pool, "Chance on each draw (%)", "101", "above 0, up to 100"),
    (Form.pool, "Price of pack 1", "0", "above 0, up to 1,000,000,000"),
    (Form.batch, "Draws", "301", "1 to 300"),
    (Form.limit, "At most", "-5", "0 to 1,000,000,000"),
    (Form.draws, "Free draws a week", "501", "0 to 500"),
    (Form.draws, "Draws in hand", "5001", "0 to 5000"),
    (Form.plan, "Draws in hand", "5001", "0 to 5000"),
  )

  tab = open_form(form)
  tab.type(field, typed)
  expect refusal_on_saving(tab, form).contains(range)
}

test "a pool's form words each kind of refusal in full, and takes a guarantee of 1,000" {
  tab = open_tab("/new-pool")
  tab.type("Name", "A")
  tab.type("Draws in pack 1", "1")
  in_range = "Enter a whole number from 1 to 1000."
  chance_range = "Enter a percentage above 0, up to 100, with four decimals at most."
  price_range =
    "Enter an amount above 0, up to 1,000,000,000. Use digits, with two decimals at most."
  refusals: List<(Text, Text, Text, Text)> = [
    ("Guaranteed on draw", "90.5", in_range, "90"),
    ("Guaranteed on draw", "1,200", "{in_range} Leave out any thousands mark.", "1,000"),
    ("Chance on each draw (%)", "101", chance_range, "0.6"),
    ("Price of pack 1", "0", price_range, "2"),
  ]

  for (field, refused, message, accepted) in refusals {
    tab.type(field, refused)
    expect refusal_on_saving(tab, :pool) == message
    tab.type(field, accepted)
  }

  tab.click("Save pool")
  expect read_backup(tab.stored(:local, "record") else "")?.pool(1)?.rules.guarantee == 1000
}

test "a refused limit gets its range, and how to write it" {
  tab = open_form(:limit)
  tab.type("At most", "-5")
  expect refusal_on_saving(tab, :limit)
    == "Enter an amount from 0 to 1,000,000,000. Use digits, with two decimals at most."
}

test "a number that could be read in two ways gets its range, and what to leave out" {
  tab = open_in_german("/new-pool")
  tab.type("Guaranteed on draw", each("1.000", "1,000"))
  expect refusal_on_saving(tab, :pool)
    == "Enter a whole number from 1 to 1000. Leave out any thousands mark."
}

test "on a phone, a refused number's message is brought into view, under its field" {
  set_time_limit(120s)
  tab = open_form(:pool)
  tab.resize(390, 664)
  field = each("Chance on each draw (%)", "Guaranteed on draw", "Gift points", "Price of pack 1")
  tab.type(field, "-1")
  tab.click("Save pool")
  (entry, message) = (tab.bounding_box(field), tab.bounding_box(css(".field-error")))
  expect entry.y > tab.bounding_box(css(".shell > header")).height
  expect message.y > entry.y and message.x <= entry.x and message.y < entry.y + 70.0
  expect message.y + message.height <= tab.bounding_box(css("nav")).y
}

// `below` and `above` are the nearest numbers that are refused.
data Range { words: Text, below: Text, least: Text, most: Text, above: Text }

fn whole(from: Int, to: Int) -> Range {
  Range {
    words: "from {from} to {to}",
    below: "{from - 1}",
    least: "{from}",
    most: "{to}",
    above: "{to + 1}",
  }
}

const chance = Range {
  words: "above 0, up to 100",
  below: "0",
  least: "0.0001",
  most: "100",
  above: "100.0001",
}

const price = Range {
  words: "above 0, up to 1,000,000,000",
  below: "0",
  least: "0.01",
  most: "1000000000",
  above: "1000000000.01",
}

fn number_fields(form: Form) -> List<(Text, Range)> {
  match form {
    :pool => [
      ("Chance on each draw (%)", chance),
      ("Guaranteed on draw", whole(1, 1000)),
      ("Odds rise from draw", whole(1, 1000)),
      ("Rise on each draw (%)", chance),
      ("Chance that a prize is featured (%)", chance),
      ("Featured after this many others", whole(1, 5)),
      ("Given as a gift every (draws)", whole(1, 1000)),
      ("Misses", whole(0, 9999)),
      ("Other prizes in a row", whole(0, 9999)),
      ("Gift points", whole(0, 9999)),
      ("Draws in pack 1", whole(1, 1000)),
      ("Price of pack 1", price),
    ]
    :batch => [("Draws", whole(1, 300))]
    :purchase => [("Amount (USD)", price)]
    :limit => [
      ("At most", Range { ..price, words: "from 0 to 1,000,000,000", below: "-0.01", least: "0" }),
    ]
    :tax => [("Tax rate (%)", Range { ..whole(0, 30), below: "-0.001", above: "30.001" })]
    :draws => [("Draws in hand", whole(0, 5000)), ("Free draws a week", whole(0, 500))]
    :plan => [("Draws in hand", whole(0, 5000))]
  }
}

test "every number field gives its range for any number outside it, and takes both of its ends" {
  set_time_limit(120s)
  form = each(Form.all)
  is_least = each(true, false)
  tab = open_form(form)
  expect tab.count(css("input:is([inputmode], [type=number])")) == number_fields(form).size
  for (field, range) in number_fields(form) {
    outside: List<Text> = if is_least {
      [range.below, "-0.5", "-{"9".repeat(30)}"]
    } else {
      [range.above, "{range.most}.001", "9".repeat(30)]
    }

    for typed in outside {
      tab.type(field, typed)
      expect refusal_on_saving(tab, form).contains(range.words) and tab.value(field) == typed
    }

    tab.type(field, if is_least { range.least } else { range.most })
  }

  if form != :plan { tab.click(css("form .primary")) }
  expect tab.count(css("form, .field-error")) == 0
}

// --- A refused entry isn't lost ---

test "refused entries outlast adding and removing a pack, and can then be put right" {
  tab = open_form(:pool)
  tab.type("Guaranteed on draw", "1200")
  tab.type("Draws in pack 1", "10")
  tab.type("Price of pack 1", "$14.99")
  for button in ["Add a pack", "Remove pack 2"] {
    tab.click(button)
    expect tab.value("Guaranteed on draw") == "1200" and tab.value("Price of pack 1") == "$14.99"
    expect refusal_on_saving(tab, :pool).contains("1 to 1000")
  }

  tab.type("Guaranteed on draw", "90")
  tab.type("Price of pack 1", "14.99")
  tab.click("Save pool")
  pool = read_backup(tab.stored(:local, "record") else "")?.pool(1) else panic("A is saved")
  expect pool.rules.guarantee == 90
  expect pool.packs.map(pack => "{pack.draws} for {pack.price}") == ["10 for 14.99"]
}

test "a refused entry goes with its pack, or with the pattern that the pool already had" {
  tab = open_form(:pool)
  saved = tab.stored(:local, "record")
  tab.type("Guaranteed on draw", "1200")
  tab.type("Price of pack 1", "$14.99")
  expect refusal_on_saving(tab, :pool).contains("1 to 1000")
  tab.click("Remove pack 1")
  tab.click("Rising odds, then a 50/50")
  expect tab.value("Guaranteed on draw") == "90" and tab.count(css(".field-error")) == 0
  tab.click("Save pool")
  expect tab.address() == "/" and tab.stored(:local, "record") == saved
}

// Whatever else she can do while a pool's form is open.
type FormAction =
  | add_a_pack
  | remove_the_other_pack
  | change_the_reset
  | carry_on
  | untick
  | rename
  | save_in_another_tab
  | choose_a_pattern

test "a refused entry stays, and stops the save, unless a pattern replaces it" {
  set_time_limit(120s)
  (field, is_a_rule) = each(
    ("Chance on each draw (%)", true),
    ("Guaranteed on draw", true),
    ("Given as a gift every (draws)", true),
    ("Misses", false),
    ("Gift points", false),
    ("Price of pack 2", false),
  )

  tab = open_form(:pool)
  tab.visit("/new-pool")
  tab.type("Name", "B")
  tab.click("Add a pack")
  tab.type(field, "-7")
  var label: Text = field
  for step in FormAction.all {
    match step {
      :add_a_pack => tab.click("Add a pack")
      :remove_the_other_pack => {
        tab.click("Remove pack 1")
        label = field.replace("pack 2", "pack 1")
      }
      :change_the_reset => tab.type("Misses reset on", "Only the featured prize")
      :carry_on => tab.type("Carry on from", "A")
      :untick => tab.click("Carry over: Other prizes in a row")
      :rename => tab.type("Name", "C")
      :save_in_another_tab => open_tab("/").click("+1 miss in A")
      :choose_a_pattern => tab.click("Flat odds, no guarantee")
    }

    if step == :choose_a_pattern and is_a_rule {
      tab.click("Save pool")
      expect tab.texts(css(".pool h2")) == ["A", "C"]
    } else {
      expect tab.value(label) == "-7" and refusal_on_saving(tab, :pool).starts_with("Enter ")
    }
  }
}
