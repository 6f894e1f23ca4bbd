// A made-up player's last few months, to look around in before starting a record of one's own.
import time
import ./budget { Limit, Purchase }
import ./history { Batch }
import ./money { Pack, Price }
import ./odds { Outcome, Ramp, Rules }
import ./pool { Carry, Id, Pool }
import ./presets { Preset }
import ./record { Record, unsaved }
import ./wishes { Wish }
import ./worst_case { Copies }

const crystal_packs: List<Pack> = [
  Pack { draws: 2, price: 4.99 },
  Pack { draws: 7, price: 14.99 },
  Pack { draws: 14, price: 29.99 },
  Pack { draws: 24, price: 49.99 },
  Pack { draws: 50, price: 99.99 },
]

const ticket_packs: List<Pack> = [Pack { draws: 1, price: 2.49 }, Pack { draws: 10, price: 19.99 }]

// `featured` and `other` give the places in the batch, from 1, at which those prizes came.
data Session { days_ago: Int, draws: Size, featured: List<Int> = [], other: List<Int> = [] }

pub fn sample_record(today: time.Date) -> Record {
  var record = sample_log(today)

  // She has drawn one Dawnbreaker already, which counts toward the two.
  wanted: List<(Text, Copies, Int)> = [("Kaede", 1, 12), ("Dawnbreaker", 2, 20)]
  for (prize, copies, days) in wanted {
    pool =
      record.pools.first_where(it => it.featured_name == prize) else panic("it's in the sample")
    wish = Wish { id: unsaved, pool: pool.id, copies, last_day: today.plus_days(days) else today }

    record.save_wish(wish, today) catch _ { panic("each is for an open pool of its own") }
  }

  record
}

// All but the wishes.
fn sample_log(today: time.Date) -> Record {
  var record = Record()
  record.is_sample = true
  {
    record.save_limit(Limit { amount: 60 }, :usd, (record.limit, record.currency))
    add_characters(edit record, today)
    add_weapons(edit record, today)
    add_idols(edit record, today)
    add_purchases(edit record, today)
  } catch _ {
    panic("the sample only adds to its own pools")
  }

  record
}

// The sample's last purchase is dated the day that it was made. An older sample had no wishes.
pub fn is_untouched_sample(record: Record) -> Bool {
  record.purchases.last() is some(last)
    and (record == sample_record(last.date) or record == sample_log(last.date))
}

fn add_characters(edit record: Record, today: time.Date) {
  earlier = Pool {
    id: unsaved,
    name: "Moonlit Vanguard",
    featured_name: "Seren",
    rules: Preset.coin_flip.rules(),
    packs: crystal_packs,
    has_ended: true,
  }

  from = record.save_pool(earlier)
  add_sessions(edit record, from, today, [
    Session { days_ago: 140, draws: 80, other: [77] },
    Session { days_ago: 131, draws: 40, featured: [28] },
    Session { days_ago: 104, draws: 70, featured: [67] },
    Session { days_ago: 96, draws: 80, other: [73] },
    Session { days_ago: 70, draws: 90, featured: [74] },
  ])

  carry = Carry { from, counters: [:misses, :losses] }
  current = record.save_pool(Pool {
    ..earlier,
    name: "Ember Waltz",
    featured_name: "Kaede",
    carry,
    has_ended: false,
  })

  add_sessions(edit record, current, today, [
    Session { days_ago: 19, draws: 30, other: [22] },
    Session { days_ago: 9, draws: 40 },
    Session { days_ago: 1, draws: 10 },
  ])
}

fn add_weapons(edit record: Record, today: time.Date) {
  rules = Rules {
    base: 0.7,
    ramp: Ramp { from: 63, step: 7 },
    guarantee: 80,
    featured_share: 75,
    loss_limit: 1,
  }

  id = record.save_pool(Pool {
    id: unsaved,
    name: "Starforged Arms",
    featured_name: "Dawnbreaker",
    rules,
    packs: crystal_packs,
  })

  add_sessions(edit record, id, today, [
    Session { days_ago: 101, draws: 70, featured: [66] },
    Session { days_ago: 43, draws: 40 },
    Session { days_ago: 4, draws: 20 },
  ])
}

fn add_idols(edit record: Record, today: time.Date) {
  rules = Preset.exchange.rules()
  id = record.save_pool(Pool {
    id: unsaved,
    name: "Harbor Idols",
    featured_name: "Mina",
    rules,
    packs: ticket_packs,
  })

  add_sessions(edit record, id, today, [
    Session { days_ago: 62, draws: 100, other: [9, 41, 88] },
    Session { days_ago: 55, draws: 110, featured: [47], other: [12] },
    Session { days_ago: 12, draws: 120, other: [30, 36, 97] },
  ])
}

fn add_sessions(edit record: Record, pool: Id, today: time.Date, sessions: [Session]) {
  for session in sessions {
    var outcomes = List.filled(session.draws, Outcome.miss)
    for place in session.featured { outcomes[place - 1] = :featured }
    for place in session.other { outcomes[place - 1] = :other }
    date = today.plus_days(-session.days_ago) else today
    record.save_batch(Batch { id: unsaved, pool, date, outcomes })
  }
}

fn add_purchases(edit record: Record, today: time.Date) {
  bought: List<(Int, Price, Text)> = [
    (5, 29.99, "Crystals for Seren"),
    (4, 4.99, "Monthly pass"),
    (3, 49.99, "Crystals for Dawnbreaker"),
    (3, 29.99, "One more try"),
    (2, 39.98, "Idol tickets"),
    (1, 19.99, "Idol tickets"),
    (0, 14.99, "Crystals for Kaede"),
  ]

  for (months_ago, amount, note) in bought {
    record.save_purchase(Purchase {
      id: unsaved,
      date: today.plus_months(-months_ago) else today,
      amount,
      note,
    })
  }
}

test "the sample keeps its own rules" {
  record = sample_record(time.Date { year: 2026, month: 3, day: 31 })
  expect not record.history().draws.any(draw => draw.breaks_rules())
}

test "the sample is known as untouched, whichever day it was made" (today: time.Date) {
  expect is_untouched_sample(sample_record(today)) and is_untouched_sample(sample_log(today))

  var emptied = sample_record(today)
  for wish in copy emptied.wishes { emptied.remove_wish(wish.id) }

  expect not is_untouched_sample(emptied)
}
