// Real money: the limit, the tax rate, what each month has cost, and every purchase.
import fields
import locale
import time
import extra/data_table { DataTable }
import ../app { Layout }
import ../calendar
import ../rules/budget { by_month, total }
import ../rules/money { Money }
import ../rules/pool { Id }
import ../rules/words
import ../store/store
import ./limit_bar { LimitBar }
import ./money_forms
import ./prices { price }
import ./row_buttons { RowButtons }

view Spending() at "/spending" in Layout {
  <title>"Spending · Prize Draw Record"</title>
  <header><hgroup><h1>"Spending"</h1><p>"One limit covers all your pools."</p></hgroup></header>
  <LimitBar/>
  <div class="card setting tax-rate">
    <p>
      <strong>"{words.tax_rate(store.record.tax_rate)} sales tax"</strong>
      <span class="muted">"on the packs in Plan and Wishes"</span>
    </p>
    <button on.click={money_forms.edit_tax_rate()}>"Change tax rate"</button>
  </div>
  if store.record.purchases.is_empty() {
    <div class="empty"><p>"You haven't logged any purchases."</p></div>
    return
  }
  <Totals/>
  <section><h2>"The last 12 months"</h2><MonthBars/></section>
  <section><h2>"Purchases"</h2><Purchases/></section>
}

view Totals() {
  spent = total(store.record.purchases)
  copies = store.history.featured_copies()

  <dl class="stats">
    <div><dt>"Spent in all"</dt><dd>{price(spent)}</dd></div>
    <div><dt>"Featured prizes, with gifts"</dt><dd>"{copies}"</dd></div>
    if copies > 0 {
      <div><dt>"Spent for each one"</dt><dd>{price(spent.div(copies, :half_up))}</dd></div>
    }
  </dl>
}

view MonthBars() {
  months = by_month(store.record.purchases, calendar.today, 12)
  limit = store.record.limit
  line: Money? = if limit.period == :month { limit.amount } else { none }
  tallest = max(months.map(it => it.amount.units).max() else 0, line?.units else 0)

  // The chart needs a scale even if every month, and the limit, is zero.
  top = max(tallest, 1)

  <ol class="months">
    for month in months {
      <li>
        <div class="column">
          <div
            class="bar"
            class.over={line is some(most) and month.amount > most}
            style.height="{height(month.amount, top)}%"
          >
            if month.amount > 0 { <span class="amount">{price(month.amount)}</span> }
          </div>
          if line is some(most) { <div class="line" style.bottom="{height(most, top)}%"></div> }
        </div>
        <small>{locale.date(month.month.first_day(), :short_month)}</small>
      </li>
    }
  </ol>
  if line is some(most) {
    <p class="muted">"The dashed line is your present limit of {price(most)}."</p>
  }
}

fn height(amount: Money, top_units: Int) -> F64 {
  (100.0 * F64(amount.units) / F64(top_units)).round_to(1)
}

data Row { id: Id, date: time.Date, note: Text, amount: Money }
Row is fields.Fields

view Purchases() {
  live rows = store.record.purchases.reversed()
    .map(it => Row { id: it.id, date: it.date, note: it.note, amount: it.amount })
  live columns = [
    data_table.column("date", "Date", width: 160),
    data_table.column("note", "Note"),
    data_table.column("amount", "Amount", numeric: true),
    data_table.actions_column("Correct or delete", width: 96),
  ]
  live table = data_table.table(@rows, row => "{row.id}", @columns, default_sort: "-date")

  <DataTable table={@table} label="Purchases">
    view cell(row, field) {
      match field {
        "date" => "{locale.date(row.date)}"
        "amount" => "{price(row.amount)}"
        "actions" => <RowButtons
          name="{price(row.amount)} on {locale.date(row.date)}"
          on.correct={money_forms.correct_purchase(row.id)}
          on.delete={delete(row)}
        />
        else => "{row.note}"
      }
    }
  </DataTable>
}

fn delete(row: Row) {
  store.change(
    "Deleted a purchase of {price(row.amount)}.",
    record => record.remove_purchase(row.id),
  )
}
