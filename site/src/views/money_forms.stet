// The dialogs for a purchase, the spending limit and the sales tax rate.
import editing { Draft }
import time
import widgets/dialog
import ../calendar
import ../rules/budget { Limit, Period, Purchase }
import ../rules/money { Amount, Currency, Price }
import ../rules/pool { Id }
import ../rules/record { unsaved }
import ../rules/tax { TaxRate, read_rate }
import ../rules/words
import ../store/store
import ./number_fields { advice, number_problem }
import ./prices { price }

type Opened = purchase(Purchase?) | limit | tax_rate

var opened: Opened? = none

pub fn add_purchase() {
  calendar.check_the_date()
  @opened = :purchase(none)
}

pub fn correct_purchase(id: Id) {
  @opened = :purchase(store.record.purchases.first_where(it => it.id == id) else return)
}

pub fn edit_limit() { @opened = :limit }

pub fn edit_tax_rate() { @opened = :tax_rate }

pub view MoneyDialogs() {
  form = @opened else return
  label = match form {
    :purchase(_) => "Purchase"
    :limit => "Spending limit"
    :tax_rate => "Sales tax"
  }

  <dialog.AlertDialog aria-label={label} on.close={@opened = none}>
    match form {
      :purchase(original) => <PurchaseForm key={original?.id} original={original}/>
      :limit => <LimitForm/>
      :tax_rate => <TaxRateForm/>
    }
  </dialog.AlertDialog>
}

view PurchaseForm(original: Purchase?) {
  // allow(unchecked-edit): the record refuses a save over anything but what she saw.
  var amount = Draft<Price?>.of(original?.amount)
  var date: time.Date? = original?.date else calendar.today
  var note = original?.note else ""

  live latest = max(calendar.today, original?.date else calendar.today)
  live purchase: Purchase? = if @amount.value() is some(amount) and @date is some(date) {
    Purchase { id: original?.id else unsaved, date, amount, note: @note.trim() }
  } else {
    none
  }

  // It takes the field's value so that the form checks its fields first.
  fn save(_amount: Price?) {
    saved = copy (@purchase else return)
    seen = copy original
    if store.change(
      "Saved a purchase of {price(saved.amount)}.",
      record => record.save_purchase(saved, seen: seen),
    ) {
      @opened = none
    }
  }

  <form edits={edit @amount} key={original?.id} on.submit={save(form)}>
    <h2>
      if original is none { "Log a purchase" } else { "Correct a purchase" }
    </h2>
    <div class="pair">
      <label>
        "Amount ({prices.currency_code})"
        <input
          inputmode="decimal"
          required
          autofocus
          value={edit @amount}
          form-problem={number_problem(@amount.value(), @amount.text())}
        />
      </label>
      <label>"Date" <input type="date" required max={@latest} value={edit @date}/></label>
    </div>
    <label>"Note" <input maxlength="120" placeholder="Optional" value={edit @note}/></label>
    if @purchase is some(purchase) { <OverLimit purchase={purchase}/> }
    <footer>
      <button type="button" on.click={@opened = none}>"Cancel"</button>
      <button class="primary">"Save purchase"</button>
    </footer>
  </form>
}

view OverLimit(purchase: Purchase) {
  if store.record.limit.excess_with(purchase, store.record.purchases, calendar.today)
      is some(excess) {
    <p class="alert warning" role="status">"With this, you're {price(excess)} over your limit."</p>
  }
}

view LimitForm() {
  var period = store.record.limit.period
  var currency = store.record.currency
  var opened_with = (store.record.limit, store.record.currency)

  // allow(unchecked-edit): the record refuses a save over anything but what she saw.
  var amount = Draft<Amount?>.of(@opened_with.0.amount)

  fn save(entered: Amount?) {
    limit = Limit { amount: entered else return, period: @period }
    (chosen, seen) = (@currency, @opened_with)
    if store.change("Saved your limit.", record => record.save_limit(limit, chosen, seen)) {
      @opened = none
    }
  }

  // A form's key says which item it edits. There's only one limit, so this never changes.
  <form edits={edit @amount} key="limit" on.submit={save(form)}>
    <h2>"Your spending limit"</h2>
    <p class="muted">"No plan will spend more than what's left of it. Zero is a fine limit."</p>
    <div class="pair">
      <label>
        "At most"
        <input
          inputmode="decimal"
          required
          autofocus
          value={edit @amount}
          form-problem={number_problem(@amount.value(), @amount.text())}
        />
      </label>
      <label>
        "Period"
        <select value={edit @period}>
          for choice in Period.all { <option value={choice.name}>{choice.label}</option> }
        </select>
      </label>
    </div>
    <label>
      "Currency"
      <select value={edit @currency}>
        for choice in Currency.all {
          <option value={choice.name}>{choice.name.upper_ascii()}</option>
        }
      </select>
    </label>
    if @currency != store.record.currency {
      <p class="muted">
        "Amounts that you've already entered keep their numbers. Nothing is converted."
      </p>
    }
    <footer>
      <button type="button" on.click={@opened = none}>"Cancel"</button>
      <button class="primary">"Save limit"</button>
    </footer>
  </form>
}

// The field holds text. A number's field would refuse 8.875 wherever a point can mark thousands.
view TaxRateForm() {
  var opened_with = store.record.tax_rate
  var typed = words.tax_rate(store.record.tax_rate).replace("%", "")
  var is_refused = false

  fn save() {
    rate = read_rate(@typed) else {
      @is_refused = true
      return
    }

    seen = @opened_with
    if store.change("Saved your tax rate.", record => record.save_tax_rate(rate, seen)) {
      @opened = none
    }
  }

  <form on.submit={save()} on.input={@is_refused = false}>
    <h2>"Your sales tax"</h2>
    <p class="muted">
      "Plan and Wishes add it to each pack's listed price. Nothing is added to a purchase that you "
      "log."
    </p>
    <label>
      "Tax rate (%)" <input inputmode="decimal" placeholder="0" autofocus value={edit @typed}/>
    </label>
    if @is_refused {
      <p class="alert danger" role="alert">{advice<TaxRate>}</p>
    }
    <footer>
      <button type="button" on.click={@opened = none}>"Cancel"</button>
      <button class="primary">"Save tax rate"</button>
    </footer>
  </form>
}
