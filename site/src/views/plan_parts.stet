// The parts that Plan and Wishes both show.
import ../rules/lookahead { WorstCase }
import ../rules/money { Money }
import ../rules/pool { Pool }
import ../rules/words
import ../rules/worst_case { Copies, max_copies }
import ../store/store
import ./prices { price }

pub view CopiesField(edit copies: Copies) {
  <label>
    "Copies wanted"
    <select value={edit @copies}>
      for count in 1..=max_copies { <option value={count}>"{count}"</option> }
    </select>
  </label>
}

// A plan's chance in large figures, what it's the chance of and what it costs, and any small print.
pub view Headline(chance: Str, of: Str, cost: Money, children: view(), ...div) {
  spending = if cost == 0 { "spending nothing" } else { "for {price(cost)}" }

  <div class="headline" role="status" ...>
    <strong>{chance}</strong>
    <p>"chance of {of}, {spending}"</p>
    children()
  </div>
}

pub view NoteTitle(children: view()) { <h2>children()</h2> }

// `worst` is none if there's no ceiling. Each screen puts its own remark under the figure.
pub view WorstCaseNote(worst: WorstCase?, children: view(), ...div) {
  <div class="worst" ...>
    <NoteTitle>"Worst case"</NoteTitle>
    <p class="figure">
      if worst is some(it) { {words.draws(it.draws)} } else { "No ceiling" }
      if worst?.cost is some(cost) { ", costing {price(cost)}" }
    </p>
    children()
  </div>
}

pub table Unpriced | tone: Literal | reason: Str {
  no_ceiling       | "danger"      | "Nothing in these rules guarantees it, however much you spend."
  no_packs         | "muted"       | "Add prices to see what that would cost."
  too_many_draws   | "danger"      | "That's too many draws to price."
}

// It's for a worst case that has no cost. `shop` is the pool whose packs would be bought.
pub fn why_unpriced(worst: WorstCase?, shop: Pool) -> Unpriced {
  if worst is none { return :no_ceiling }
  if shop.packs.is_empty() { :no_packs } else { :too_many_draws }
}

pub view TaxNote() {
  rate = store.record.tax_rate

  if rate > 0 { <p>"Prices include {words.tax_rate(rate)} tax."</p> }
}
