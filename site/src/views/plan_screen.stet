// The chance of a wanted prize within the spending limit, and what the worst case would cost.
import ../app { Layout }
import ../rules/money { Amount, Money }
import ../rules/plan { InHand, Wish }
import ../rules/pool { Id, Pool }
import ../rules/worst_case { Copies, max_copies }
import ../store
import ./chance_chart { ChanceChart }
import ./limit_bar { LimitBar }
import ./plan_notes { Headline, ShoppingList, WorstCaseNote }

view PlanScreen(edit pool: Id? = none) at "/plan" in Layout {
  live open_pools = store.record.pools.filter(it => not it.has_ended)
  live chosen = @open_pools.first_where(it => it.id == @pool) else @open_pools.first()

  <title>"Plan · Prize Draw Record"</title>
  <header>
    <hgroup>
      <h1>"Plan"</h1><p>"What your limit can buy, starting from your counters as they are."</p>
    </hgroup>
    if @chosen is some(shown) {
      <select aria-label="Pool to plan for" value={shown.id} on.change={@pool = value}>
        for choice in @open_pools { <option value={choice.id}>{choice.name}</option> }
      </select>
    }
  </header>
  if @chosen is some(shown) {
    <Planner key={shown.id} pool={shown}/>
  } else {
    <div class="empty">
      <p>"There's no open pool to plan for."</p><a href="/new-pool">"Add a pool"</a>
    </div>
  }
  <LimitBar/>
}

view Planner(pool: Pool) {
  var copies: Copies = 1
  var in_hand: InHand? = none

  // What she's chosen to spend, in whole units of money. None means all that's of use.
  var lowered_to: Int? = none

  live wish = Wish { copies: @copies, in_hand: @in_hand else 0 }
  live outlook = store.record.outlook(pool, store.history, @wish, store.today)
  live most = @outlook.plan(@outlook.allowance).cost().to_int(:ceiling)
  live slider = min(@lowered_to else @most, @most)
  live willing: Amount = min(Money.units(@slider * 100), @outlook.allowance)
  live chosen_plan = @outlook.plan(@willing)

  <div class="planner">
    <div class="stack wish">
      <div class="pair">
        <label>
          "Copies wanted"
          <select value={edit @copies}>
            for count in 1..=max_copies { <option value={count}>"{count}"</option> }
          </select>
        </label>
        <label>
          "Draws in hand" <input inputmode="numeric" placeholder="0" value={edit @in_hand}/>
        </label>
      </div>
      <label>
        "Spend up to {store.price(@willing)}"
        <input
          type="range"
          aria-label="Spend up to"
          aria-valuetext={store.price(@willing)}
          min="0"
          max={@most}
          disabled={@most == 0}
          value={@slider}
          on.input={@lowered_to = if value < @most { value } else { none }}
        />
      </label>
      <ShoppingList pool={pool} outlook={@outlook} chosen={@chosen_plan}/>
      <WorstCaseNote pool={pool} outlook={@outlook}/>
    </div>
    <div class="card dark forecast">
      <Headline pool={pool} outlook={@outlook} chosen={@chosen_plan}/>
      <ChanceChart outlook={@outlook} chosen={@chosen_plan}/>
    </div>
  </div>
}
