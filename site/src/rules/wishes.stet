// The wish list as she enters it, and which of its wishes are still open.
import time
import ./plan { InHand }
import ./pool { Id }
import ./worst_case { Copies }

pub const max_wishes = 5
pub const max_days_ahead = 365

// `copies` includes those that are already logged in the pool.
pub data ListedWish { key id: Id, pool: Id, copies: Copies, last_day: time.Date }

pub type Weekly = Int where 0 <= it <= 500, "Enter a whole number from 0 to 500."

// The draws that cost her nothing. Logging draws doesn't change these, and nor does time.
pub data FreeDraws { in_hand: InHand = 0, weekly: Weekly = 0 }

pub fn days_until(day: time.Date, today: time.Date) -> Int {
  Int(day.day_number()) - today.day_number()
}
