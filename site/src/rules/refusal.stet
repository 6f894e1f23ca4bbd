// Why the record won't make a change, and how she's told.
import ./wishes { max_days_ahead, max_wishes }

pub type Refusal =
  | gone
  | changed
  | pool_gone
  | carried_on(by: Text)
  | pool_ended
  | pool_has_a_wish
  | too_many_wishes
  | day_out_of_range

pub fn Refusal.in_words(self) -> Text {
  match self {
    :gone => "That has been deleted, perhaps in another tab."
    :changed => "That has changed since you opened it, so it's been left as it is. Open it again."
    :pool_gone => "The pool that this refers to has been deleted, perhaps in another tab."
    :carried_on(heir) => "{heir} carries its counters on from this pool, so it can't be deleted."
    :pool_ended => "That pool has ended. A wish needs an open pool."
    :pool_has_a_wish => "That pool already has a wish. Correct that one, or choose another pool."
    :too_many_wishes => "The list holds up to {max_wishes} wishes. Delete one to make room."
    :day_out_of_range => "Choose a last day from today to {max_days_ahead} days on."
  }
}
