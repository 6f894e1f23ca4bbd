// Every batch that's been logged, to look through and correct.
import fields
import locale
import time
import extra/data_table { DataTable }
import ../app { Layout }
import ../rules/history { Batch, Draw, in_order }
import ../rules/pool { Id }
import ../rules/words
import ../store/store
import ./batch_form
import ./prize_label { PrizeLabel, kind_of }
import ./row_buttons { RowButtons }

// `number` is the batch's place in the order of play, from 1.
data Row { id: Id, number: Int, date: time.Date, pool: Text, draws: Int, misses_after: Int }
Row is fields.Fields

live draws_by_batch = store.history.draws_by_batch()

live batches = in_order(store.record.batches)
live rows = List.filled_by(@batches.size, at => row_for(@batches[at], at + 1))

fn row_for(batch: Batch, number: Int) -> Row {
  pool = store.record.pool(batch.pool) else panic("a record keeps the pool of every batch")
  last = @draws_by_batch.get(batch.id)?.last() else panic("a batch has at least one draw")
  misses_after = pool.rules.after(last.before, last.outcome).misses
  Row {
    id: batch.id,
    number,
    date: batch.date,
    pool: pool.name,
    draws: batch.outcomes.size,
    misses_after,
  }
}

view Log() at "/log" in Layout {
  live columns = [
    data_table.column("number", "Batch", width: 90),
    data_table.column("date", "Date"),
    data_table.column("pool", "Pool", filter: true),
    data_table.column("draws", "Draws", numeric: true),
    data_table.column("misses_after", "Misses after", numeric: true),
    data_table.column("prizes", "Prizes", sortable: false, width: 380, has_data: false),
    data_table.actions_column("Correct or delete", width: 96),
  ]
  live table = data_table.table(@rows, row => "{row.id}", @columns, default_sort: "-number")

  <title>"Log · Prize Draw Record"</title>
  <header>
    <hgroup>
      <h1>"Log"</h1><p>"Correct any batch, and every counter after it is worked out again."</p>
    </hgroup>
    if store.record.pools.last_where(pool => not pool.has_ended) is some(pool) {
      <button class="primary" on.click={batch_form.open(batch_form.all_misses(pool.id, 10))}>
        "Log draws"
      </button>
    }
  </header>
  if @rows.is_empty() {
    <div class="empty">
      <p>"You haven't logged any draws yet."</p><a href="/">"Go to your pools"</a>
    </div>
    return
  }
  <DataTable table={@table} label="Batches">
    view cell(row, field) {
      match field {
        "date" => "{locale.date(row.date)}"
        "prizes" => <Prizes draws={@draws_by_batch.get(row.id) else []}/>
        "actions" => <RowButtons
          name="batch {row.number}"
          on.correct={correct(row.id)}
          on.delete={delete(row)}
        />
        else => "{@table.cell_text(row, field)}"
      }
    }
  </DataTable>
}

fn correct(id: Id) {
  batch_form.open(store.record.batches.first_where(batch => batch.id == id) else return)
}

fn delete(row: Row) {
  store.change(
    "Deleted {words.draws(row.draws)} from {row.pool}.",
    record => record.remove_batch(row.id),
  )
}

view Prizes(draws: List<Draw>) {
  <div class="prizes">
    if draws.all(draw => draw.outcome == :miss and not draw.earned_gift) {
      <span class="muted">"None"</span>
    }
    for at, draw in draws key at {
      if kind_of(draw.outcome) is some(kind) {
        <PrizeLabel kind={kind}>
          "{if kind == :featured { "Featured" } else { "Other" }} on draw {at + 1}"
        </PrizeLabel>
      }
      if draw.earned_gift {
        <PrizeLabel kind={:gift}>"Gift on draw {at + 1}"</PrizeLabel>
      }
    }
    if draws.find_where(draw => draw.breaks_rules()) is some(at) {
      <span class="badge danger">"Draw {at + 1} breaks a guarantee"</span>
    }
  </div>
}
