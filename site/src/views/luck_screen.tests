import test_tabs { BrowserTab, css, open_tab }
import ../helpers { open_record, open_sample }
import ../rules/helpers as logs { misses, prizes_on, record_of, rising }
import ../rules/odds { Outcome, Rules }
import ../rules/pool { Carry, HeadStart, Id, Pool }

with test_tabs

fn reading(tab: BrowserTab, card: Str) -> List<Text> {
  tab.texts(css("[aria-label='{card}'] :is(.verdict, .score, .standing p)"))
}

const first = Pool { id: 1, name: "First", rules: rising }

fn open_luck(pool: Pool, outcomes: List<Outcome>) -> BrowserTab {
  tab = open_record(record_of([pool], [(1, outcomes)]))
  tab.click("Luck")
  tab
}

// --- The verdict and the chart ---

test "with no draws, there's no verdict" {
  expect open_tab("/luck").is_visible("There are no draws to judge yet.")
}

test "four prizes in 116 draws are unusually lucky, though the last by itself was slow" {
  heir = Pool { ..first, name: "Second", carry: Carry { from: 1, counters: [:misses, :losses] } }
  tab = open_record(
    record_of([first, heir], [(1, prizes_on([10, 20, 30], 60)), (2, prizes_on([56], 56))])
  )
  tab.click("Luck")
  expect reading(tab, "Drawing a prize") == [
    "Unusually lucky",
    "You won 4 prizes in 116 draws, not counting guarantees. The odds predict 1.5.",
    "Luckier than about 99% of fair players who make the same draws.",
  ]
  expect not tab.is_visible(css(".timing"))

  tab.type("Pool to judge", "Second")
  expect reading(tab, "Drawing a prize") == [
    "Too early to tell",
    "You won 1 prize in 56 draws, not counting guarantees. The odds predict 1.1.",
    "Luckier than about 46% of fair players who make the same draws.",
  ]
  expect tab.has_text(css(".timing"), "later")
}

test "prizes that all beat the ramp get a note, and an ordinary rank" {
  tab = open_luck(first, prizes_on(List.filled_by(10, run => 73 * (run + 1)), 730))
  expect reading(tab, "Drawing a prize")[0] == "Fits the stated odds"
  expect tab.texts(css(".timing"))
    == ["Your prizes came earlier in their runs than the stated odds suggest."]
}

test "the chart follows her wins against the fair players' average" {
  tab = open_luck(Pool { ..first, rules: Rules { base: 50, guarantee: 2 } }, prizes_on([2, 3], 3))

  // They average 0.5, 0.75 and 1.125, and no number of wins is unusual. The scale is 1.05 × 2.375.
  expect tab.attribute(css("[aria-label='Drawing a prize'] .surplus"), "points")
    == "0,50 33.33,60.03 66.67,65.04 100,52.51"
  expect tab.attribute(css("[aria-label='Drawing a prize'] .band"), "points")
    == "0,39.97 33.33,29.95 66.67,14.91 100,2.38 100,82.58 66.67,75.06 33.33,70.05 0,60.03"
}

// A prize on every 100th draw, in batches of 50 that go round pools which all share their misses.
fn long_log(rules: Rules) -> BrowserTab {
  heir = Pool { ..first, rules, carry: Carry { from: 1, counters: [:misses] } }
  pools = [Pool { ..first, rules }] + List.filled(29, heir)
  log = List.filled_by(180, at => (Id(at % 30 + 1), prizes_on([at % 2 * 50], 50)))
  tab = open_record(record_of(pools, log))
  tab.click("Luck")
  tab
}

test "9,000 draws in 30 pools are ranked within two points, and the same each time" {
  set_time_limit(120s)

  // This is binomial: 90 of 9,000 at 1%.
  expect reading(long_log(Rules { base: 1 }), "Drawing a prize") == [
    "Fits the stated odds",
    "You won 90 prizes in 9,000 draws, not counting guarantees. The odds predict 90.0.",
    "Luckier than about 51% of fair players who make the same draws.",
  ]

  // This guarantee is too far off to change those figures, but makes the log too much to count.
  tab = long_log(Rules { base: 1, guarantee: 1000 })
  estimate = reading(tab, "Drawing a prize")
  expect any share in 49..=53 { estimate[2].contains("about {share}%") }
  tab.reload()
  expect reading(tab, "Drawing a prize") == estimate
}

// --- Guarantees and gifts ---

test "nothing is left to chance only if that's so for fair players too" {
  tab = open_luck(Pool { ..first, head_start: HeadStart { misses: 89 } }, misses(1))
  expect reading(tab, "Drawing a prize") == ["Nothing has been left to chance"]
  tab.click("Pools")
  tab.click("+1 miss in First")
  tab.click("Save anyway")
  tab.click("Luck")
  expect reading(tab, "Drawing a prize")[0] == "Too early to tell"
}

test "a featured prize that was owed is listed, but not counted" {
  tab = open_sample(screen: "Luck")
  tab.type("Pool to judge", "Moonlit Vanguard")
  expect tab.texts(css("tbody .run")) == ["81", "76", "79", "31", "77"]

  // The longest bar takes 85% of its cell, so this one is 31/81 of that.
  expect tab.attribute(css("tbody tr:nth-of-type(4) .run i"), "style")?.contains("32%") == true
  expect tab.texts(css("tbody td:last-child"))[..3] == [
    "48.6% chance, and sure to be featured",
    "18.6% chance, then lost at 50%",
    "36.6% chance, then won at 50%",
  ]
  expect reading(tab, "Getting the featured one")[1]
    == "You won 1 of 3 chances at it. The odds predict 1.5."

  // The line goes down a half, back to zero, and down a half. No number of wins is unusual, so the
  // band goes half a win past all and none, and the scale is 1.05 × 2.
  line = css("[aria-label='Getting the featured one'] .surplus")
  expect tab.attribute(line, "points") == "0,50 33.33,61.9 66.67,50 100,61.9"
  band = css("[aria-label='Getting the featured one'] .band")
  expect tab.attribute(band, "points")
    == "0,38.1 33.33,26.19 66.67,14.29 100,2.38 100,97.62 66.67,85.71 33.33,73.81 0,61.9"
}

test "a prize at the guarantee adds a draw to the screen, but no luck" {
  tab = open_sample()
  tab.click("Log draws in Ember Waltz")
  tab.type("Draws", "31")
  tab.click("Save draws")
  tab.click("Luck")
  featured_card = css("[aria-label='Getting the featured one']")
  featured_before = tab.texts(featured_card)
  prizes_before = reading(tab, "Drawing a prize")

  tab.click("Pools")
  tab.click("+1 miss in Ember Waltz")
  tab.click("Draw 1: miss")
  tab.click("Save draws")
  tab.click("Luck")
  expect tab.texts(css("tbody tr:nth-of-type(1) td"))
    == ["Kaede", "Ember Waltz", "90", "Guaranteed, not luck"]
  expect reading(tab, "Drawing a prize")
    == prizes_before.map(line => line.replace("in 931 draws", "in 932 draws"))
  expect tab.texts(featured_card) == featured_before and not tab.is_visible(css(".broken"))
}

test "a broken guarantee is reported" {
  tab = open_sample()
  tab.click("Log draws in Ember Waltz")
  tab.type("Draws", "33")
  tab.click("Save anyway")
  tab.click("Luck")
  expect tab.has_text(css(".broken"), "2 draws broke a guarantee.")
  tab.type("Pool to judge", "Ember Waltz")
  expect reading(tab, "Drawing a prize")[0] == "Too early to tell"
  expect tab.texts(css(".timing"))
    == ["Your prizes came later in their runs than the stated odds suggest."]
}

test "another prize where the featured one was owed is a broken guarantee, and still a win" {
  tab = open_luck(first, misses(89) + [Outcome.other])
  expect reading(tab, "Drawing a prize")[0] == "Unusually unlucky"
  expect reading(tab, "Drawing a prize")[2].starts_with("Luckier than under 1% ")
  tab.click("Pools")
  tab.click("Log draws in First")
  tab.type("Draws", "1")
  tab.click("Draw 1: miss")
  tab.click("Draw 1: featured prize")
  tab.click("Save anyway")
  tab.click("Luck")
  expect tab.has_text(css(".broken"), "1 draw broke a guarantee.")
  expect reading(tab, "Drawing a prize")[0] == "Too early to tell"
  expect reading(tab, "Drawing a prize")[2].starts_with("Luckier than about 40% ")
  expect tab.texts(css("tbody td:last-child"))[0] == "It had to be the featured prize"
}

// --- Choosing a pool ---

test "she can choose a pool, and then all of them again" {
  tab = open_sample(screen: "Luck")
  tab.type("Pool to judge", "Harbor Idols")
  expect tab.has_text(css("main"), "in 330 draws")
  tab.type("Pool to judge", "All pools")
  expect tab.has_text(css("main"), "in 900 draws") and tab.address() == "/luck"
}

test "luck in one pool is judged by that pool's draws, without its gift" {
  tab = open_sample(screen: "Luck")
  tab.type("Pool to judge", "Harbor Idols")

  // These are binomial: 8 of 330 at 3%, and 1 of 8 at 25%.
  expect reading(tab, "Drawing a prize") == [
    "Fits the stated odds",
    "You won 8 prizes in 330 draws, not counting guarantees. The odds predict 9.9.",
    "Luckier than about 28% of fair players who make the same draws.",
  ]
  expect reading(tab, "Getting the featured one") == [
    "Too early to tell",
    "You won 1 of 8 chances at it. The odds predict 2.0.",
    "Luckier than about 23% of players with the same chances.",
  ]
  expect tab.count(css("tbody .prize")) == 9
  expect tab.texts(css("tbody tr:has(.gift) td"))
    == ["Mina", "Harbor Idols", "", "A gift for points, not luck"]
}

test "if the chosen pool has gone, all of her draws are judged" {
  tab = open_sample()
  tab.visit("/luck?pool=99")
  expect tab.has_text(css("main"), "in 900 draws") and tab.value("Pool to judge") == ""
}

test "Luck says that there are no draws just for a pool that has none" {
  tab = open_record(record_of([first, Pool { ..first, name: "Second" }], [(1, misses(5))]))
  id = each(0..5)
  tab.visit("/luck?pool={id}")
  expect tab.is_visible("There are no draws to judge yet.") == (id == 2)
}
