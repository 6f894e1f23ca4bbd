// Every prize, with how long it took and how much of it was chance.
import fields
import extra/data_table
import ../rules/history { Draw }
import ../rules/odds { certain }
import ../rules/words
import ../store/store
import ./prize_label { PrizeKind, PrizeLabel, kind_of }

// `run` is the draw of its run on which the prize came. A gift is no part of a run.
data Row { number: Int, pool: Text, kind: PrizeKind, prize: Text, run: Int?, odds: Text }
Row is fields.Fields

fn rows_for(draws: [Draw]) -> List<Row> {
  var rows = List<Row>()
  for draw in draws {
    if draw.outcome == :miss and not draw.earned_gift { continue }
    pool = store.record.pool(draw.pool) else panic("a record keeps the pool of every batch")
    name: Text = if pool.featured_name.is_empty() { "Featured prize" } else { pool.featured_name }
    if kind_of(draw.outcome) is some(kind) {
      rows.push(Row {
        number: rows.size + 1,
        pool: pool.name,
        kind,
        prize: if kind == :featured { name } else { "Other prize" },
        run: draw.before.misses + 1,
        odds: odds_in_words(draw, has_others: pool.rules.featured_share < certain),
      })
    }

    if draw.earned_gift {
      rows.push(Row {
        number: rows.size + 1,
        pool: pool.name,
        kind: :gift,
        prize: name,
        run: none,
        odds: "A gift for points, not luck",
      })
    }
  }

  rows
}

fn odds_in_words(draw: Draw, has_others: Bool = true) -> Text {
  if draw.breaks_rules() { return "It had to be the featured prize" }
  if draw.odds.prize == certain { return "Guaranteed, not luck" }
  prize = "{words.percent(draw.odds.prize)} chance"
  if not has_others { return prize }
  if draw.odds.featured == certain { return "{prize}, and sure to be featured" }
  "{prize}, then {if draw.outcome == :featured { "won" } else { "lost" }} at {words.percent(draw.odds.featured)}"
}

pub view PrizeTable(draws: List<Draw>) {
  live rows = rows_for(draws)
  live longest = @rows.map(row => row.run else 1).max() else 1
  live columns = [
    data_table.column("prize", "Prize"),
    data_table.column("pool", "Pool"),
    data_table.column("run", "Draws it took", width: 340),
    data_table.column("odds", "Its odds", sortable: false),
  ]
  live table = data_table.table(@rows.reversed(), row => "{row.number}", @columns)

  <data_table.Table table={@table} label="Prizes, newest first" empty="There's no prize yet.">
    view cell(row, field) {
      match field {
        "prize" => <PrizeLabel kind={row.kind}>{row.prize}</PrizeLabel>
        "run" => if row.run is some(run) {
          <span class="run {row.kind.name}">
            <i style.width="{85 * run / @longest}%"></i><span>"{run}"</span>
          </span>
        }
        else => "{@table.cell_text(row, field)}"
      }
    }
  </data_table.Table>
  <data_table.Footer table={@table}/>
}
