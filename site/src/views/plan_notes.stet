// A plan in words and figures.
import ../rules/plan { Outlook, Plan }
import ../rules/lookahead { max_planned_draws }
import ../rules/pool { Pool }
import ../rules/shop { counted }
import ../rules/words
import ../store

pub view Headline(pool: Pool, outlook: Outlook, chosen: Plan) {
  copies = outlook.request.copies
  wanted = if copies == 1 {
    words.featured(pool)
  } else {
    "{copies} copies of {words.featured(pool)}"
  }

  cost = if chosen.basket.is_empty() {
    "spending nothing"
  } else {
    "for {store.price(chosen.cost())}"
  }

  <div class="headline" role="status">
    <strong>{words.chance(chosen.chance, chosen.is_guaranteed)}</strong>
    <p>"chance of {wanted} within {words.draws(chosen.draws)}, {cost}"</p>
    <small>
      if not chosen.basket.is_empty() {
        "Without spending, it's {words.chance(outlook.plan(0).chance, false)}. "
      }
      if chosen.is_guaranteed {
        "With this plan, your rules guarantee it."
      } else if chosen.draws == max_planned_draws {
        "A plan looks no further ahead than this."
      } else if not chosen.basket.is_empty() {
        "The risk of paying it all and falling short is {words.risk(chosen.chance)}."
      }
    </small>
  </div>
}

pub view ShoppingList(pool: Pool, outlook: Outlook, chosen: Plan) {
  <div class="note shopping">
    <h2>"What to buy"</h2>
    if pool.packs.is_empty() {
      <p>"This pool has no prices. " <a href="/pools/{pool.id}">"Add the shop's packs"</a></p>
    } else if chosen.basket.is_empty() {
      <p>
        if chosen.is_guaranteed {
          "Nothing. You have enough draws."
        } else if chosen.draws == max_planned_draws {
          "Nothing. You have as many draws as a plan looks at."
        } else if outlook.turned_down() is some(best) {
          "Nothing. Even with {words.draws(best.draws)}, for {store.price(best.cost)}, "
          "the chance is {words.chance(best.chance, false)}."
        } else {
          "Nothing. No pack fits that budget."
        }
      </p>
    } else {
      <ul>
        for pack, count in counted(chosen.basket) key pack {
          <li>
            "{count} × {words.draws(pack.draws)} " <span>{store.price(pack.price * count)}</span>
          </li>
        }
      </ul>
      <p class="muted">"Buy one pack at a time, and stop if the prize comes."</p>
    }
  </div>
}

pub view WorstCaseNote(pool: Pool, outlook: Outlook) {
  <div class="note worst">
    <h2>"Worst case"</h2>
    if outlook.worst_case() is some(worst) {
      <p class="figure">
        {words.draws(worst.draws)}
        if worst.cost is some(cost) { ", costing {store.price(cost)}" }
      </p>
      match worst.cost {
        some(_) if store.record.limit.amount is none => <p class="muted">"No limit is set."</p>
        some(cost) if cost > outlook.allowance => <p class="danger">
          "That's {store.price(cost - outlook.allowance)} more than your limit has left."
        </p>
        some(_) => <p class="success">"That's within your limit."</p>
        none if pool.packs.is_empty() => <p class="muted">
          "Add prices to see what that would cost."
        </p>
        none => <p class="danger">"That's too many draws to price."</p>
      }
    } else {
      <p class="figure">"No ceiling"</p>
      <p class="danger">"Nothing in these rules guarantees it, however much you spend."</p>
    }
  </div>
}

pub view TaxNote() {
  rate = store.record.tax_rate

  if rate > 0 { <p>"Prices include {words.tax_rate(rate)} tax."</p> }
}
