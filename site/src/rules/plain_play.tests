// A slow model of how wishes are played, from README.md's rules. It follows every player draw by
// draw, with every pool's whole counters.
import ./odds { Counters, Outcome }
import ./pool { Pool }
import ./tally { Tally }

// `pool` is a position among the pools.
pub data Want { pool: Size, copies: Int }

// `got` says which of the wishes so far she got.
pub data Player { tally: Tally, used: Int = 0, got: List<Bool> = [] }
pub type Players = Map<Player, F64>

// Draws in one pool until each player has her copies, or has used `supply` draws in all.
pub fn after_wish(pools: [Pool], players: Players, want: Want, supply: Int) -> Players {
  rules = pools[want.pool].rules
  var done: Players = Map(), drawing = Map<(Player, Int), F64>()
  for player, share in players { drawing[(player, 0)] = share }
  while not drawing.is_empty() {
    var next = Map<(Player, Int), F64>()
    for (player, has), share in drawing {
      if has >= want.copies or player.used == supply {
        done.get_or_insert(
          Player { ..player, got: player.got + [has >= want.copies] },
          0.0,
        ) += share
        continue
      }

      counters = player.tally.of(want.pool)
      chances = rules.odds(counters)
      (prize, featured) = (F64(chances.prize.units) / 1e6, F64(chances.featured.units) / 1e6)
      for (outcome, chance) in [
        (Outcome.miss, 1.0 - prize),
        (Outcome.featured, prize * featured),
        (Outcome.other, prize * (1.0 - featured)),
      ] {
        if not chances.allows(outcome) { continue }
        var after = Player { ..player, used: player.used + 1 }
        after.tally.set(want.pool, rules.after(counters, outcome))
        gained = [outcome == :featured, rules.earns_gift(counters)].count(it => it)
        next.get_or_insert((after, has + gained), 0.0) += share * chance
      }
    }

    drawing = next
  }

  done
}

pub fn played(pools: [Pool], wants: [Want], supplies: [Int]) -> Players {
  var players: Players = Map()
  players[Player { tally: Tally(pools) }] = 1.0
  for at, supply in supplies { players = after_wish(pools, players, wants[at], supply) }

  players
}

// The share of players for whom something holds, and whether that's all of them.
pub fn share_who(players: Players, holds: fn(Player) -> Bool) -> (F64, Bool) {
  var total = 0.0
  for player, share in players {
    if holds(player) { total += share }
  }

  (total, players.all((player, _) => holds(player)))
}

// With small rules, no guarantee is further off than this, and no counter matters beyond 9.
const patience = 60

// The most draws that have been used after each wish, if these players never run out.
pub fn searched_totals(pools: [Pool], players: Players, wants: [Want]) -> List<Int?> {
  var starts = Set.of(players.keys().map(it => (it.tally, it.used))), totals = List<Int?>()
  for want in wants {
    rules = pools[want.pool].rules
    var done = Set<(Tally, Int)>(), drawing = Set<(Tally, Int, Int)>()
    for (tally, used) in starts { drawing.add((tally, used, 0)) }
    for _ in 0..patience {
      var next = Set<(Tally, Int, Int)>()
      for (tally, used, has) in drawing {
        counters = tally.of(want.pool)
        for outcome in Outcome.all.filter(it => rules.odds(counters).allows(it)) {
          after = rules.after(counters, outcome)
          var moved = copy tally
          moved.set(want.pool, Counters {
            ..after,
            misses: min(after.misses, 9),
            losses: min(after.losses, 9),
          })

          now_has = has + [outcome == :featured, rules.earns_gift(counters)].count(it => it)
          if now_has >= want.copies {
            done.add((moved, used + 1))
          } else {
            next.add((moved, used + 1, now_has))
          }
        }
      }

      drawing = next
    }

    if not drawing.is_empty() { break }
    var most = 0
    for (_, used) in done { most = max(most, used) }

    totals.push(most)
    starts = done
  }

  totals + List.filled(wants.size - totals.size, none)
}
