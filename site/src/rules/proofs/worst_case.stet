// Shows that `worst_case_draws` is exact, by following whole runs of draws through the rules.
part of worst_case

pub spec fn has_room_for(counters: Counters, draws: Int) -> Bool {
  max(counters.misses, max(counters.losses, counters.points)) + draws < 1 << 56
}

// Whether the game can give these outcomes in a row, without breaking a guarantee.
pub spec fn can_happen(rules: Rules, counters: Counters, run: [Outcome]) -> Bool {
  require has_room_for(counters, run.size)

  first = run.first() else return true
  rules.odds(counters).allows(first) and can_happen(rules, rules.after(counters, first), run[1..])
}

spec fn gifts_in(rules: Rules, counters: Counters, run: [Outcome]) -> Int {
  require has_room_for(counters, run.size)
  claim result >= 0

  first = run.first() else return 0
  gifts_in(rules, rules.after(counters, first), run[1..])
    + if rules.earns_gift(counters) { 1 } else { 0 }
}

pub spec fn copies_in(rules: Rules, counters: Counters, run: [Outcome]) -> Int {
  require has_room_for(counters, run.size)

  run.count_of(:featured) + gifts_in(rules, counters, run)
}

// However the draws go, she has her copies by the worst case.
pub proof fn the_worst_case_is_never_exceeded(
  rules: Rules,
  counters: Counters,
  copies: Copies,
  run: [Outcome],
) {
  require has_room_for(counters, run.size) and can_happen(rules, counters, run)
  claim if worst_case_draws(rules, counters, copies) is some(worst) and run.size >= worst {
    copies_in(rules, counters, run) >= copies
  }

  prove every given in 0..=copies {
    if is_sure(rules, counters, given, copies - given, run.size) {
      copies_in(rules, counters, run) >= copies
    }
  } by {
    gifts_come_on_time(rules, counters, given, run)
    drawn_copies_come_in_time(rules, counters, copies - given, run)
  }
}

// With fewer draws than the worst case, or with any number if there's none, she can fall short.
pub proof fn fewer_draws_can_fall_short(
  rules: Rules,
  counters: Counters,
  copies: Copies,
  draws: Size,
) {
  require has_room_for(counters, draws)
  require if worst_case_draws(rules, counters, copies) is some(worst) { draws < worst }

  spec run = unluckiest(rules, counters, draws)
  claim run.size == draws and can_happen(rules, counters, run)
  claim copies_in(rules, counters, run) < copies

  spec given = min(copies, gifts_in(rules, counters, run))
  gifts_come_on_time(rules, counters, given, run)
  the_unluckiest_run_takes_longest(rules, counters, copies - given, draws)
  prove not is_sure(rules, counters, given, copies - given, draws)
}

// Each draw is a miss if it can be, and otherwise another prize if it can be.
spec fn unluckiest(rules: Rules, counters: Counters, draws: Int) -> [Outcome] {
  require draws >= 0 and has_room_for(counters, draws)
  claim result.size == draws
  decreases draws

  if draws == 0 { return [] }
  chances = rules.odds(counters)
  first: Outcome = if chances.allows(:miss) {
    :miss
  } else if chances.allows(:other) {
    :other
  } else {
    :featured
  }

  [first] + unluckiest(rules, rules.after(counters, first), draws - 1)
}

proof fn gifts_come_on_time(rules: Rules, counters: Counters, count: Int, run: [Outcome]) {
  require has_room_for(counters, run.size) and 0 <= count <= max_copies
  claim (gifts_in(rules, counters, run) >= count)
    == (draws_for_gifts(rules, counters, count) is some(draws) and draws <= run.size)

  if count > 0 and run.first() is some(first) {
    gifts_come_on_time(
      rules,
      rules.after(counters, first),
      if rules.earns_gift(counters) { count - 1 } else { count },
      run[1..],
    )
  }
}

proof fn drawn_copies_come_in_time(rules: Rules, counters: Counters, count: Int, run: [Outcome]) {
  require has_room_for(counters, run.size)
    and 0 <= count <= max_copies
    and can_happen(rules, counters, run)
  claim if draws_for_drawn(rules, counters, count) is some(draws) and draws <= run.size {
    run.count_of(:featured) >= count
  }

  if count > 0 and run.first() is some(first) {
    drawn_copies_come_in_time(
      rules,
      rules.after(counters, first),
      if first == :featured { count - 1 } else { count },
      run[1..],
    )
  }
}

proof fn the_unluckiest_run_takes_longest(
  rules: Rules,
  counters: Counters,
  count: Int,
  draws: Size,
) {
  require has_room_for(counters, draws) and 0 <= count <= max_copies

  spec run = unluckiest(rules, counters, draws)
  claim can_happen(rules, counters, run)
  claim if run.count_of(:featured) >= count {
    draws_for_drawn(rules, counters, count) is some(needed) and needed <= draws
  }

  decreases draws

  if run.first() is some(first) {
    if longest_wait(rules, counters) != 1 {
      the_wait_can_really_happen(rules, counters)
    } else if first != :featured {
      the_wait_is_never_exceeded(rules, counters, first)
    }

    the_unluckiest_run_takes_longest(
      rules,
      rules.after(counters, first),
      if first == :featured { max(0, count - 1) } else { count },
      draws - 1,
    )
  }
}
