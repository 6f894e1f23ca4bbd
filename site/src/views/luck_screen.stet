// Whether the logged results fit the advertised odds.
import ../app { Layout }
import ../rules/history { Draw }
import ../rules/luck { featured_reading, judged_draws, prize_reading, unusual_timing }
import ../rules/pool { Id }
import ../rules/words
import ../store/store
import ./luck_card { LuckCard }
import ./prize_table { PrizeTable }

view LuckScreen(edit pool: Id? = none) at "/luck" in Layout {
  // The address may name a pool that has since been deleted.
  live chosen = store.record.pools.first_where(it => it.id == @pool)?.id
  live draws = judged_draws(store.history, @chosen)
  live prizes = prize_reading(store.history, @chosen)

  <title>"Luck · Prize Draw Record"</title>
  <header>
    <hgroup>
      <h1>"Luck"</h1><p>"You're compared with fair players. Guarantees and gifts don't count."</p>
    </hgroup>
    <select aria-label="Pool to judge" value={@chosen} on.change={@pool = value}>
      <option value="">"All pools"</option>
      for choice in store.record.pools { <option value={choice.id}>{choice.name}</option> }
    </select>
  </header>
  if @draws.is_empty() {
    <div class="empty">
      <p>"There are no draws to judge yet."</p><a href="/">"Go to your pools"</a>
    </div>
    return
  }
  <BrokenGuarantees draws={@draws}/>
  <div class="luck-cards">
    <LuckCard question={:prize} reading={@prizes}/>
    <LuckCard question={:featured} reading={featured_reading(@draws)}/>
  </div>
  if unusual_timing(@draws, @prizes.luck.verdict) is some(timing) {
    <p class="alert warning timing">
      "Your prizes came {timing.name} in their runs than the stated odds suggest."
    </p>
  }
  <p class="muted">
    "Luck doesn't even out. A bad streak makes your next draw no better than the rules say. "
    "And at any one time, each check finds up to about 1 fair record in 20 unusual, so that alone proves nothing."
  </p>
  <section><h2>"Your prizes"</h2><PrizeTable draws={@draws}/></section>
}

view BrokenGuarantees(draws: List<Draw>) {
  broken = draws.count(draw => draw.breaks_rules())

  if broken == 0 { return }
  <p class="alert danger broken">
    <span>
      "{words.draws(broken)} broke a guarantee. Either the game didn't keep its word, or there's a slip in your rules or "
      <a href="/log">"your log"</a>
      "."
    </span>
  </p>
}
