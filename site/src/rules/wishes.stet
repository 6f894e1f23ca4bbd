// The wish list as she enters it, and which of its wishes are still open.
import time
import ./history { History }
import ./lookahead { InHand }
import ./pool { Id, Pool, position_of }
import ./worst_case { Copies }

pub const max_wishes = 5
pub const max_days_ahead = 365

// `copies` includes those that are already logged in the pool.
pub data Wish { key id: Id, pool: Id, copies: Copies, last_day: time.Date }

pub type Weekly = Int where 0 <= it <= 500

// The draws that cost her nothing. Logging draws doesn't change these, and nor does time.
pub data FreeDraws { in_hand: InHand = 0, weekly: Weekly = 0 }

pub fn days_until(day: time.Date, today: time.Date) -> Int {
  Int(day.day_number()) - today.day_number()
}

// All that she has had by a day, which is today or later.
pub fn FreeDraws.had_by(self, day: time.Date, today: time.Date) -> Size {
  spec sevenths = (day.day_number() - today.day_number()) * @weekly
  claim if day >= today {
    7 * (result - @in_hand) <= sevenths < 7 * (result - @in_hand + 1)
  }

  @in_hand + days_until(day, today) * @weekly / 7
}

// Wishes go by last day, and then in the order added.
pub fn in_turn(wishes: [Wish]) -> List<Wish> {
  claim is_permutation(result, wishes)
  claim every at in 1..result.size {
    (one, next) = (result[at - 1], result[at])
    one.last_day < next.last_day or (one.last_day == next.last_day and one.id <= next.id)
  }

  wishes.sorted_by(wish => (wish.last_day.day_number(), wish.id))
}

pub type Standing = got_it | ended | open

// A wish as it stands today. `logged` is the copies that she already has from its pool.
pub data Entry { wish: Wish, pool: Pool, logged: Size, standing: Standing }

pub spec fn Entry.is_right(self, history: History, today: time.Date) -> Bool {
  drawn = history.draws.count(draw => draw.pool == @wish.pool and draw.outcome == :featured)
  given = history.draws.count(draw => draw.pool == @wish.pool and draw.earned_gift)
  history.pools.has(@pool)
    and @pool.id == @wish.pool
    and @logged == drawn + given
    and (@standing == :got_it) == (@logged >= @wish.copies)
    and (@standing == :open)
      == (@logged < @wish.copies and today <= @wish.last_day and not @pool.has_ended)
}

fn entry_of(wish: Wish, history: History, today: time.Date) -> Entry {
  claim result.wish == wish and result.is_right(history, today)

  pool = history.pools[position_of(history.pools, wish.pool)]
  logged = history.draws.count(draw => draw.pool == wish.pool and draw.outcome == :featured)
    + history.draws.count(draw => draw.pool == wish.pool and draw.earned_gift)
  standing: Standing = if logged >= wish.copies {
    :got_it
  } else if wish.last_day < today or pool.has_ended {
    :ended
  } else {
    :open
  }

  Entry { wish, pool, logged, standing }
}

pub fn entries(wishes: [Wish], history: History, today: time.Date) -> List<Entry> {
  claim result.map(entry => entry.wish) == in_turn(wishes)
  claim every entry in result { entry.is_right(history, today) }

  in_turn(wishes).map(wish => entry_of(wish, history, today))
}
