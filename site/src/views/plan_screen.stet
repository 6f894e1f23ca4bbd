// The chance of a wanted prize within the spending limit, and what the worst case would cost.
import editing { Draft }
import ../app { Layout }
import ../calendar
import ../rules/money { Amount }
import ../rules/plan { Request, outlook_for }
import ../rules/lookahead { InHand }
import ../rules/pool { Id, Pool }
import ../rules/worst_case { Copies }
import ../store/store
import ./chance_chart { ChanceChart }
import ./limit_bar { LimitBar }
import ./number_fields { RangeIfRefused }
import ./plan_notes { PlanHeadline, PlanWorstCase, ShoppingList }
import ./plan_parts { CopiesField, TaxNote }
import ./prices { price }

view PlanScreen(edit pool: Id? = none) at "/plan" in Layout {
  live open_pools = store.record.pools.filter(it => not it.has_ended)
  live chosen = @open_pools.first_where(it => it.id == @pool) else @open_pools.first()

  <title>"Plan · Prize Draw Record"</title>
  <header>
    <hgroup>
      <h1>"Plan"</h1><p>"What your limit can buy, starting from your counters as they are."</p>
      <TaxNote/>
    </hgroup>
    if @chosen is some(shown) {
      <select aria-label="Pool to plan for" value={shown.id} on.change={@pool = value}>
        for choice in @open_pools { <option value={choice.id}>{choice.name}</option> }
      </select>
    }
  </header>
  if @chosen is some(shown) {
    <Planner key={shown.id} pool={shown}/>
  } else {
    <div class="empty">
      <p>"There's no open pool to plan for."</p><a href="/new-pool">"Add a pool"</a>
    </div>
  }
  <LimitBar/>
}

view Planner(pool: Pool) {
  var copies: Copies = 1
  var in_hand = Draft<InHand?>.blank()

  // The most that she's chosen to spend. None means all that's of use. It's a price and not a place
  // on the slider, since the stops change with her request and her record.
  var lowered_to: Amount? = none

  live request = Request { copies: @copies, in_hand: @in_hand.value() else 0 }
  live outlook = outlook_for(store.record, pool, store.history, @request, calendar.today)
  live stops = @outlook.stops()
  live dearest = @stops.size - 1
  live slider = @stops.partition_point(stop => stop <= (@lowered_to else @outlook.allowance)) - 1
  live willing = @stops[@slider]
  live chosen_plan = @outlook.plan(@willing)

  <div class="planner">
    <div class="stack request">
      <div class="pair">
        <CopiesField copies={edit @copies}/>
        <label>
          "Draws in hand" <input inputmode="numeric" placeholder="0" value={edit @in_hand}/>
        </label>
      </div>
      <RangeIfRefused value={@in_hand.value()} has_entry={@in_hand.is_on()}/>
      <label>
        "Spend up to {price(@willing)}"
        <input
          type="range"
          aria-label="Spend up to"
          aria-valuetext={price(@willing)}
          min="0"
          max={@dearest}
          disabled={@dearest == 0}
          value={@slider}
          on.input={@lowered_to = if value < @dearest { @stops[value] } else { none }}
        />
      </label>
      <ShoppingList pool={pool} outlook={@outlook} chosen={@chosen_plan}/>
      <PlanWorstCase pool={pool} outlook={@outlook}/>
    </div>
    <div class="card dark forecast">
      <PlanHeadline pool={pool} outlook={@outlook} chosen={@chosen_plan}/>
      <ChanceChart outlook={@outlook} chosen={@chosen_plan}/>
    </div>
  </div>
}
