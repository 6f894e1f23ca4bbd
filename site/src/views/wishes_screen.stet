// Several wanted prizes, which share her draws and her limit.
import fields
import icons { Icon }
import locale
import extra/data_table
import ../app { Layout }
import ../calendar
import ../rules/pool { Id }
import ../rules/wish_plan { Planning, plan_wishes }
import ../rules/wishes { Entry, Wish, entries }
import ../rules/words
import ../store/store
import ./limit_bar { LimitBar }
import ./plan_parts { TaxNote }
import ./row_buttons { RowButtons }
import ./wish_forms { WishDialog, WishForm }
import ./wish_notes { Purchases, Summary }

view WishesScreen() at "/wishes" in Layout {
  var opened: WishForm? = none

  live listed = entries(store.record.wishes, store.history, calendar.today)
  live planning = plan_wishes(store.record, store.history, calendar.today)
  live has_open_pool = store.record.pools.any(pool => not pool.has_ended)

  fn open(form: WishForm) {
    calendar.check_the_date()
    @opened = form
  }

  <title>"Wishes · Prize Draw Record"</title>
  <header>
    <hgroup>
      <h1>"Wishes"</h1><p>"Several prizes, from the same draws and the same limit."</p>
      <TaxNote/>
    </hgroup>
    if @has_open_pool {
      <button class="primary" on.click={open(:wish(none))}>
        <Icon name={icons.plus}/>"Add a wish"
      </button>
    }
  </header>
  if not @listed.is_empty() {
    match @planning {
      :planned(plan) => <Summary plan={plan}/>
      :nothing_open => <p class="muted">"No wish is open, so there's nothing to plan."</p>
      :too_large => <p class="alert warning" role="status">
        "This list is too large to work out. Try fewer copies, or fewer wishes in pools that share "
        "counters."
      </p>
    }
    <WishTable listed={@listed} planning={@planning} on.correct={open(:wish(value))}/>
    if @planning is :planned(plan) { <Purchases plan={plan}/> }
  } else if @has_open_pool {
    <div class="empty"><p>"You haven't added any wishes."</p></div>
  } else {
    <div class="empty">
      <p>"There's no open pool to wish in."</p><a href="/new-pool">"Add a pool"</a>
    </div>
  }
  <div class="card setting free-draws">
    <p>
      <strong>"{words.draws(store.record.free_draws.in_hand)} in hand"</strong>
      <span class="muted">"{store.record.free_draws.weekly} free a week"</span>
    </p>
    <button on.click={open(:free_draws)}>"Change draws"</button>
  </div>
  <LimitBar/>
  if @opened is some(form) { <WishDialog form={form} on.close={@opened = none}/> }
}

data Row { id: Id, pool: Text, wanted: Text, last_day: Text, chance: Text, without: Text }
Row is fields.Fields

fn row_for(entry: Entry, planning: Planning) -> Row {
  logged = if entry.logged > 0 { ", {entry.logged} logged" } else { "" }
  (chance, without) = chances_for(entry, planning)
  Row {
    id: entry.wish.id,
    pool: entry.pool.name,
    wanted: "{entry.wish.copies} × {words.featured(entry.pool)}{logged}",
    last_day: locale.date(entry.wish.last_day),
    chance,
    without,
  }
}

// A wish's chance with the purchases and without, or else why it has none.
fn chances_for(entry: Entry, planning: Planning) -> (Text, Text) {
  if entry.standing == :got_it { return ("Got it", "") }
  if entry.standing == :ended { return ("Ended", "") }
  :planned(plan) = planning else return ("Not worked out", "")
  wish = plan.played.first_where(it => it.entry.wish.id == entry.wish.id)
    else return ("Out of reach", "")
  (wish.with_purchases.written(), wish.without_spending.written())
}

// The order is the order of play, so it can't be sorted.
view WishTable(listed: List<Entry>, planning: Planning, on.correct: Wish) {
  live rows = listed.map(entry => row_for(entry, planning))
  live columns = [
    data_table.column("pool", "Pool", sortable: false),
    data_table.column("wanted", "Wanted", sortable: false),
    data_table.column("last_day", "Last day", sortable: false),
    data_table.column("chance", "Chance", sortable: false, numeric: true),
    data_table.column("without", "Without spending", sortable: false, numeric: true),
    data_table.actions_column("Correct or delete", width: 96),
  ]
  live table = data_table.table(@rows, row => "{row.id}", @columns, is_paged: false)

  fn correct(id: Id) {
    on.correct(store.record.wishes.first_where(it => it.id == id) else return)
  }

  <data_table.Table table={@table} label="Wishes" class="wishes">
    view cell(row, field) {
      match field {
        "actions" => <RowButtons
          name="the wish in {row.pool}"
          on.correct={correct(row.id)}
          on.delete={delete(row)}
        />
        "chance" => <strong>{row.chance}</strong>
        else => <span class="wrapped">{@table.cell_text(row, field)}</span>
      }
    }
  </data_table.Table>
}

fn delete(row: Row) {
  store.change("Deleted the wish in {row.pool}.", record => record.remove_wish(row.id))
}
