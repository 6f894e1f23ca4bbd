// Shows that adding a later wish never changes an earlier one's chance.
part of wish_plan

// Whether `played` has just the wishes that are within reach, each judged after the played ones
// above.
spec fn are_judged_in_turn(
  played: [Played],
  open: [Entry],
  history: History,
  funds: Funds,
  prices: Prices,
) -> Bool {
  last = open.last() else return played.is_empty()
  above = open[..open.size - 1]
  (judged(last, played, history, funds, prices) returns none
      and are_judged_in_turn(played, above, history, funds, prices))
    or (played.last() is some(wish)
      and judged(last, played[..played.size - 1], history, funds, prices) returns some(found)
      and identical(found, wish)
      and wish.entry == last
      and are_judged_in_turn(played[..played.size - 1], above, history, funds, prices))
}

proof fn a_list_is_judged_in_one_way(
  one: [Played],
  another: [Played],
  open: [Entry],
  history: History,
  funds: Funds,
  prices: Prices,
) {
  require are_judged_in_turn(one, open, history, funds, prices)
  require are_judged_in_turn(another, open, history, funds, prices)
  claim identical(one, another)
  decreases open.size

  if open.size > 0 {
    above = open[..open.size - 1]
    a_list_is_judged_in_one_way(
      if are_judged_in_turn(one, above, history, funds, prices)
          and judged(open[open.size - 1], one, history, funds, prices) returns none {
        one
      } else {
        one[..one.size - 1]
      },
      if are_judged_in_turn(another, above, history, funds, prices)
          and judged(open[open.size - 1], another, history, funds, prices) returns none {
        another
      } else {
        another[..another.size - 1]
      },
      above,
      history,
      funds,
      prices,
    )
  }
}

// The earlier wishes are played or out of reach just as before, with the very same chances.
pub proof fn a_later_wish_changes_no_earlier_chance(open: [Entry], history: History, funds: Funds) {
  require open.size >= 2
  claim if WishPlan(open[..open.size - 1], history, funds) returns before
      and WishPlan(open, history, funds) returns after {
    identical(after.played, before.played)
      or (after.played.last()?.entry == open.last()
        and identical(after.played[..after.played.size - 1], before.played))
  }

  above = open[..open.size - 1]
  if WishPlan(above, history, funds) returns before
      and WishPlan(open, history, funds) returns after {
    prices = Prices(at_checkout(open[0].pool.packs, funds.tax_rate), max_planned_draws)
    if are_judged_in_turn(after.played, above, history, funds, prices) {
      a_list_is_judged_in_one_way(before.played, after.played, above, history, funds, prices)
    } else {
      a_list_is_judged_in_one_way(
        before.played,
        after.played[..after.played.size - 1],
        above,
        history,
        funds,
        prices,
      )
    }
  }
}
