// What a fair player is given to do: her draws, in her pools and her order, from her counters.
// None of her results from there on is in it, so they can't move the mark that she's judged by.
import ./history { Draw, History }
import ./pool { Id, Pool, position_of }
import ./tally { Tally }

pub data Course {
  pools: List<Pool>,
  // Her draws before the first that's judged, which set the counters to start from.
  earlier: List<Draw>,
  // The pool of each draw to make.
  draws: List<Id>,
  // If there is one, only wins in this pool count.
  chosen: Id?,
}

pub fn is_judged(pool: Id, chosen: Id?) -> Bool { chosen is none or chosen == pool }

pub fn Course.new(history: History, chosen: Id?) -> Course {
  claim result.pools == history.pools and result.chosen == chosen

  // Her log is cut just before the first draw that's judged.
  claim result.earlier.is_prefix_of(history.draws)
  claim result.draws == history.draws[result.earlier.size..].map(draw => draw.pool)
  claim every draw in result.earlier { chosen is some(id) and draw.pool != id }
  claim if result.draws.first() is some(first) { chosen is none or chosen == first }

  drawn_in = history.draws.map(draw => draw.pool)
  from = drawn_in.find_where(pool => is_judged(pool, chosen)) else drawn_in.size
  Course { pools: history.pools, earlier: history.draws[..from], draws: drawn_in[from..], chosen }
}

pub fn Course.start(self) -> Tally {
  claim result.is_after(@pools, @earlier)

  var tally = Tally(@pools)
  for done, draw in @earlier {
    invariant tally.is_after(@pools, @earlier[..done])

    at = position_of(@pools, draw.pool)
    tally.set(at, @pools[at].rules.after(tally.of(at), draw.outcome))
  }

  tally
}

pub spec fn joined(legs: [List<Id>]) -> [Id] { legs.flat_map(leg => leg) }

pub fn Course.judged_in(self, draws: [Id]) -> Size { draws.count(pool => is_judged(pool, @chosen)) }

// The draws in pieces, each of which ends once its stop's number of judged draws have been made.
pub fn Course.legs(self, stops: [Int]) -> List<List<Id>> {
  claim result.size == stops.size and joined(result).is_prefix_of(@draws)
  claim if stops.last() is some(last) { @judged_in(joined(result)) >= last }

  var legs = List<List<Id>>(), made = 0, judged = 0
  for stop in stops {
    invariant joined(legs) == @draws[..made] and judged == @judged_in(@draws[..made])

    from = made
    while judged < stop {
      invariant judged == @judged_in(@draws[..made])

      if is_judged(@draws[made], @chosen) { judged += 1 }
      made += 1
    }

    legs.push(@draws[from..made])
  }

  legs
}

// Two players who differ only in their results, from the first judged draw on, get the same course.
pub proof fn her_results_never_change_the_course(one: History, another: History, chosen: Id?) {
  require one.pools == another.pools
  require one.draws.map(draw => draw.pool) == another.draws.map(draw => draw.pool)
  require every at in 0..one.draws.size {
    one.draws[at] == another.draws[at]
      or any earlier in 0..=at { is_judged(one.draws[earlier].pool, chosen) }
  }

  claim Course(one, chosen) == Course(another, chosen)
}

// Fair players meet their first draw with just the counters that she had for hers.
pub proof fn fair_players_start_from_her_counters(history: History, chosen: Id?) {
  spec course = Course(history, chosen)
  claim if course.start() returns start and history.draws.get(course.earlier.size) is some(first) {
    history.pools.find_where(pool => pool.id == first.pool) is some(at)
      and start.of(at) == first.before
  }
}
