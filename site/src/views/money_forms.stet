// The dialogs for a purchase and for the spending limit.
import time
import widgets/dialog
import ../rules/budget { Limit, Period, Purchase }
import ../rules/money { Amount, Price }
import ../rules/pool { Id }
import ../rules/record { Currency, unsaved }
import ../store

type Opened = purchase(Purchase?) | limit

var opened: Opened? = none

pub fn add_purchase() {
  store.check_the_date()
  @opened = :purchase(none)
}

pub fn correct_purchase(id: Id) {
  @opened = :purchase(store.record.purchases.first_where(it => it.id == id) else return)
}

pub fn edit_limit() { @opened = :limit }

pub view MoneyDialogs() {
  form = @opened else return

  <dialog.AlertDialog
    aria-label={if form is :limit { "Spending limit" } else { "Purchase" }}
    on.close={@opened = none}
  >
    match form {
      :purchase(original) => <PurchaseForm key={original?.id} original={original}/>
      :limit => <LimitForm/>
    }
  </dialog.AlertDialog>
}

view PurchaseForm(original: Purchase?) {
  var amount: Price? = original?.amount
  var date: time.Date? = original?.date else store.today
  var note = original?.note else ""

  live latest = max(store.today, original?.date else store.today)
  live purchase: Purchase? = if @amount is some(amount) and @date is some(date) {
    Purchase { id: original?.id else unsaved, date, amount, note: @note.trim() }
  } else {
    none
  }

  fn save() {
    saved = copy (@purchase else return)
    seen = copy original
    if store.change(
      "Saved a purchase of {store.price(saved.amount)}.",
      record => record.save_purchase(saved, seen: seen),
    ) {
      @opened = none
    }
  }

  <form on.submit={save()}>
    <h2>
      if original is none { "Log a purchase" } else { "Correct a purchase" }
    </h2>
    <div class="pair">
      <label>
        "Amount ({store.currency_code})"
        <input inputmode="decimal" required autofocus value={edit @amount}/>
      </label>
      <label>"Date" <input type="date" required max={@latest} value={edit @date}/></label>
    </div>
    <label>"Note" <input maxlength="120" placeholder="Optional" value={edit @note}/></label>
    if @purchase is some(purchase) { <OverLimit purchase={purchase}/> }
    <footer>
      <button type="button" on.click={@opened = none}>"Cancel"</button>
      <button class="primary">"Save purchase"</button>
    </footer>
  </form>
}

view OverLimit(purchase: Purchase) {
  if store.record.limit.excess_with(purchase, store.record.purchases, store.today) is some(excess) {
    <p class="alert warning" role="status">
      "With this, you're {store.price(excess)} over your limit."
    </p>
  }
}

view LimitForm() {
  var amount: Amount? = store.record.limit.amount
  var period = store.record.limit.period
  var currency = store.record.currency
  var opened_with = (store.record.limit, store.record.currency)

  fn save() {
    limit = Limit { amount: @amount else return, period: @period }
    (chosen, seen) = (@currency, @opened_with)
    if store.change("Saved your limit.", record => record.save_limit(limit, chosen, seen)) {
      @opened = none
    }
  }

  <form on.submit={save()}>
    <h2>"Your spending limit"</h2>
    <p class="muted">"No plan will spend more than what's left of it. Zero is a fine limit."</p>
    <div class="pair">
      <label>"At most" <input inputmode="decimal" required autofocus value={edit @amount}/></label>
      <label>
        "Period"
        <select value={edit @period}>
          for choice in Period.all { <option value={choice.name}>{choice.label}</option> }
        </select>
      </label>
    </div>
    <label>
      "Currency"
      <select value={edit @currency}>
        for choice in Currency.all {
          <option value={choice.name}>{choice.name.upper_ascii()}</option>
        }
      </select>
    </label>
    if @currency != store.record.currency {
      <p class="muted">
        "Amounts that you've already entered keep their numbers. Nothing is converted."
      </p>
    }
    <footer>
      <button type="button" on.click={@opened = none}>"Cancel"</button>
      <button class="primary">"Save limit"</button>
    </footer>
  </form>
}
