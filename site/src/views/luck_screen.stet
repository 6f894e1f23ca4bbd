// Whether the logged results fit the advertised odds.
import ../app { Layout }
import ../rules/history { Draw }
import ../rules/luck { Question, gambles_in }
import ../rules/pool { Id }
import ../rules/words
import ../store
import ./luck_card { LuckCard }
import ./prize_table { PrizeTable }

view LuckScreen(edit pool: Id? = none) at "/luck" in Layout {
  live draws = store.history.draws.filter(draw => @pool is none or draw.pool == @pool)

  <title>"Luck · Prize Draw Record"</title>
  <header>
    <hgroup>
      <h1>"Luck"</h1><p>"Each draw is held to the odds that it had. Guarantees don't count."</p>
    </hgroup>
    <select aria-label="Pool to judge" value={edit @pool}>
      <option value="">"All pools"</option>
      for choice in store.record.pools { <option value={choice.id}>{choice.name}</option> }
    </select>
  </header>
  if @draws.is_empty() {
    <div class="empty">
      <p>"There are no draws to judge yet."</p><a href="/">"Go to your pools"</a>
    </div>
    return
  }
  <BrokenGuarantees draws={@draws}/>
  <div class="luck-cards">
    for question in Question.all {
      <LuckCard question={question} gambles={gambles_in(@draws, question)}/>
    }
  </div>
  <p class="muted">
    "Luck doesn't even out. A bad streak makes your next draw no better than the rules say. "
    "And at any one time, up to about 1 fair record in 20 looks unusual, so that alone proves nothing."
  </p>
  <section><h2>"Your prizes"</h2><PrizeTable draws={@draws}/></section>
}

view BrokenGuarantees(draws: List<Draw>) {
  broken = draws.count(draw => draw.breaks_rules())

  if broken == 0 { return }
  <p class="alert danger broken">
    <span>
      "{words.draws(broken)} broke a guarantee. Either the game didn't keep its word, or there's a slip in your rules or "
      <a href="/log">"your log"</a>
      "."
    </span>
  </p>
}
