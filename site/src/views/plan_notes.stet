// A plan in words and figures.
import ../rules/plan { Outlook, Plan }
import ../rules/lookahead { max_planned_draws }
import ../rules/pool { Pool }
import ../rules/shop { counted }
import ../rules/words
import ../store/store
import ./plan_parts { Headline, NoteTitle, WorstCaseNote, why_unpriced }
import ./prices { price }

pub view PlanHeadline(pool: Pool, outlook: Outlook, chosen: Plan) {
  copies = outlook.request.copies
  wanted = if copies == 1 {
    words.featured(pool)
  } else {
    "{copies} copies of {words.featured(pool)}"
  }

  <Headline
    class="above-chart"
    chance={words.chance(chosen.chance, chosen.is_guaranteed)}
    of="{wanted} within {words.draws(chosen.draws)}"
    cost={chosen.cost()}
  >
    <small>
      if not chosen.basket.is_empty() {
        "Without spending, it's {words.chance(outlook.plan(0).chance, false)}. "
      }
      if chosen.is_guaranteed {
        "With this plan, your rules guarantee it."
      } else if chosen.draws == max_planned_draws {
        "A plan looks no further ahead than this."
      } else if not chosen.basket.is_empty() {
        "The risk of paying it all and falling short is {words.risk(chosen.chance)}."
      }
    </small>
  </Headline>
}

pub view ShoppingList(pool: Pool, outlook: Outlook, chosen: Plan) {
  <div class="note shopping">
    <NoteTitle>"What to buy"</NoteTitle>
    if pool.packs.is_empty() {
      <p>"This pool has no prices. " <a href="/pools/{pool.id}">"Add the shop's packs"</a></p>
    } else if chosen.basket.is_empty() {
      <p>
        if chosen.is_guaranteed {
          "Nothing. You have enough draws."
        } else if chosen.draws == max_planned_draws {
          "Nothing. You have as many draws as a plan looks at."
        } else if outlook.turned_down() is some(best) {
          "Nothing. Even with {words.draws(best.draws)}, for {price(best.cost)}, "
          "the chance is {words.chance(best.chance, false)}."
        } else {
          "Nothing. No pack fits that budget."
        }
      </p>
    } else {
      <ul>
        for pack, count in counted(chosen.basket) key pack {
          <li>
            "{count} × {words.draws(pack.draws)} " <span>{price(pack.price * count)}</span>
          </li>
        }
      </ul>
      <p class="muted">"Buy one pack at a time, and stop if the prize comes."</p>
    }
  </div>
}

pub view PlanWorstCase(pool: Pool, outlook: Outlook) {
  worst = outlook.worst_case()

  <WorstCaseNote class="note" worst={worst}>
    match worst?.cost {
      some(_) if store.record.limit.amount is none => <p class="muted">"No limit is set."</p>
      some(cost) if cost > outlook.allowance => <p class="danger">
        "That's {price(cost - outlook.allowance)} more than your limit has left."
      </p>
      some(_) => <p class="success">"That's within your limit."</p>
      none => {
        why = why_unpriced(worst, pool)
        <p class={why.tone}>{why.reason}</p>
      }
    }
  </WorstCaseNote>
}
