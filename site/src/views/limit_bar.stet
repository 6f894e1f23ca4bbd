// How much of the spending limit is left, with the buttons that change that.
import ../calendar
import ../rules/money { Money }
import ../store/store
import ./money_forms
import ./prices { price }

pub view LimitBar() {
  live limit = store.record.limit
  live spent = @limit.spent(store.record.purchases, calendar.today)

  <div class="card setting limit" class.over={@limit.excess(@spent) is not none}>
    <div class="figures">
      <p>
        <strong>{headline(@spent)}</strong>
        <span class="muted">
          "{price(@spent)} spent {@limit.period.current}"
          if @limit.amount is some(amount) { ", of {price(amount)}" }
        </span>
      </p>
      if @limit.amount is some(amount) {
        // A bar can't end at zero, so for that limit the first cent fills it.
        full = max(amount.units, 1)
        <progress
          aria-label="Share of your limit spent"
          max={full}
          value={min(@spent.units, full)}
        ></progress>
      }
    </div>
    <div class="row">
      <button on.click={money_forms.edit_limit()}>
        if @limit.amount is none { "Set a limit" } else { "Change limit" }
      </button>
      <button on.click={money_forms.add_purchase()}>"Log a purchase"</button>
    </div>
  </div>
}

fn headline(spent: Money) -> Text {
  limit = store.record.limit
  if limit.amount is none {
    "No limit is set, so plans buy nothing"
  } else if limit.excess(spent) is some(excess) {
    "{price(excess)} over your limit"
  } else {
    "{price(limit.left(store.record.purchases, calendar.today))} left"
  }
}
