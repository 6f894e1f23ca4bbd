// The wish list's plan in words and figures.
import fields
import locale
import extra/data_table
import ../rules/funds { Outlay }
import ../rules/lookahead { max_planned_draws }
import ../rules/pool { Pool }
import ../rules/shop { counted, draws_in, price_of }
import ../rules/wish_plan { WishPlan }
import ../rules/words
import ../store/store
import ./plan_parts { Headline, WorstCaseNote, why_unpriced }
import ./prices { price }

fn name_of(pool: Pool) -> Text {
  if pool.featured_name.is_empty() { pool.name } else { "{pool.featured_name} ({pool.name})" }
}

fn in_a_list(names: [Text]) -> Text {
  last = names.size - 1
  if last == 0 { names[0] } else { "{names[..last].join(", ")} and {names[last]}" }
}

pub view Summary(plan: WishPlan) {
  if plan.played.is_empty() {
    <p class="alert" role="status">
      "No open wish is within reach. Each is under 0.1%, even with all that your limit can buy."
    </p>
    return
  }

  names = in_a_list(plan.played.map(it => name_of(it.entry.pool)))

  <div class="card dark summary">
    <Headline class="chance" chance={plan.all.written()} of="getting {names}" cost={plan.cost()}>
      if plan.is_cut_short() {
        <small>"A plan looks no further than {words.draws(max_planned_draws)} in all."</small>
      }
    </Headline>
    <WorstCaseNote class="ceiling" worst={plan.worst_case}>
      <small>
        if plan.worst_case?.cost is none {
          {why_unpriced(plan.worst_case, plan.shop).reason}
        } else {
          "That's the least that guarantees it if paid today, whatever your limit."
        }
      </small>
    </WorstCaseNote>
  </div>
}

pub view Purchases(plan: WishPlan) {
  has_limit = store.record.limit.amount is not none

  <section class="shopping">
    <h2>"What to buy"</h2>
    <p class="muted">"All your wishes use the packs of {plan.shop.name}."</p>
    if not has_limit { <p>"Nothing, since no limit is set."</p> }
    if plan.shop.packs.is_empty() {
      <p>
        "Nothing, since {plan.shop.name} has no prices. "
        <a href="/pools/{plan.shop.id}">"Add the shop's packs"</a>
      </p>
    } else if has_limit and plan.played.is_empty() {
      <p>"Nothing, since no wish is within reach."</p>
    } else if has_limit {
      <Outlays outlays={plan.outlays}/>
      <p class="total">"Total: {price(plan.cost())}"</p>
    }
  </section>
}

data Row { period: Text, packs: Text, draws: Text, price: Text }
Row is fields.Fields

fn row_for(outlay: Outlay) -> Row {
  Row {
    period: match store.record.limit.period {
      :month => locale.date(outlay.start, :month_and_year)
      :year => "{outlay.start.year}"
      :ever => "Now"
    },
    packs: if outlay.wanted == 0 {
      "Nothing. More draws wouldn't change a chance."
    } else if outlay.basket.is_empty() {
      "Nothing. No pack fits what your limit has left."
    } else {
      counted(outlay.basket)
        .map((pack, count) => "{count.with_commas()} × {words.draws(pack.draws)}")
        .join(", ")
    },
    draws: draws_in(outlay.basket).with_commas(),
    price: price(price_of(outlay.basket)),
  }
}

view Outlays(outlays: List<Outlay>) {
  live rows = outlays.map(outlay => row_for(outlay))
  live columns = [
    data_table.column("period", "When", sortable: false),
    data_table.column("packs", "Packs", sortable: false),
    data_table.column("draws", "Draws", sortable: false, numeric: true),
    data_table.column("price", "Price", sortable: false, numeric: true),
  ]
  live table = data_table.table(@rows, row => row.period, @columns, is_paged: false)

  <data_table.Table table={@table} label="What to buy">
    view cell(row, field) {
      <span class="wrapped">{@table.cell_text(row, field)}</span>
    }
  </data_table.Table>
}
