// What a fair player is given to do: her draws, in her pools and her order, from her counters.
// None of her results from there on is in it, so they can't move the mark that she's judged by.
import ./history { Draw, History }
import ./pool { Id, Pool, position_of }
import ./tally { Tally }

pub data Course {
  pools: List<Pool>,
  // Her draws before the first that's judged, which set the counters to start from.
  earlier: List<Draw>,
  // The pool of each draw to make.
  draws: List<Id>,
  // If there is one, only wins in this pool count.
  chosen: Id?,
}

pub fn is_judged(pool: Id, chosen: Id?) -> Bool { chosen is none or chosen == pool }

pub fn Course.new(history: History, chosen: Id?) -> Course {
  drawn_in = history.draws.map(draw => draw.pool)
  from = drawn_in.find_where(pool => is_judged(pool, chosen)) else drawn_in.size
  Course { pools: history.pools, earlier: history.draws[..from], draws: drawn_in[from..], chosen }
}

pub fn Course.start(self) -> Tally {
  var tally = Tally(@pools)
  for draw in @earlier {
    at = position_of(@pools, draw.pool)
    tally.set(at, @pools[at].rules.after(draw.before, draw.outcome))
  }

  tally
}

// The draws in pieces, each of which ends once its stop's number of judged draws have been made.
pub fn Course.legs(self, stops: [Int]) -> List<List<Id>> {
  var legs = List<List<Id>>(), made = 0, judged = 0
  for stop in stops {
    from = made
    while judged < stop {
      if is_judged(@draws[made], @chosen) { judged += 1 }
      made += 1
    }

    legs.push(@draws[from..made])
  }

  legs
}

// Two players who differ only in their results, from the first judged draw on, get the same course.
pub proof fn her_results_never_change_the_course(one: History, another: History, chosen: Id?) {
  require one.pools == another.pools
  require one.draws.map(draw => draw.pool) == another.draws.map(draw => draw.pool)
  require every at in 0..one.draws.size {
    one.draws[at] == another.draws[at]
      or any earlier in 0..=at { is_judged(one.draws[earlier].pool, chosen) }
  }

  claim Course(one, chosen) == Course(another, chosen)
}
