// How much of the spending limit is left, with the buttons that change that.
import ../rules/money { Money }
import ../store
import ./money_forms

pub view LimitBar() {
  live limit = store.record.limit
  live spent = @limit.spent(store.record.purchases, store.today)

  <div class="card limit" class.over={@spent > @limit.amount and @limit.amount > 0}>
    <div class="figures">
      <p>
        <strong>{headline(@spent)}</strong>
        <span class="muted">
          "{store.price(@spent)} spent {@limit.period.current}"
          if @limit.amount > 0 { ", of {store.price(@limit.amount)}" }
        </span>
      </p>
      if @limit.amount > 0 {
        <progress
          aria-label="Share of your limit spent"
          max={@limit.amount.units}
          value={min(@spent, @limit.amount).units}
        ></progress>
      }
    </div>
    <div class="row">
      <button on.click={money_forms.edit_limit()}>
        if @limit.amount > 0 { "Change limit" } else { "Set a limit" }
      </button>
      <button on.click={money_forms.add_purchase()}>"Log a purchase"</button>
    </div>
  </div>
}

fn headline(spent: Money) -> Text {
  amount = store.record.limit.amount
  if amount == 0 {
    "Your limit is zero, so plans buy nothing"
  } else if spent > amount {
    "{store.price(spent - amount)} over your limit"
  } else {
    "{store.price(store.money_left)} left"
  }
}
