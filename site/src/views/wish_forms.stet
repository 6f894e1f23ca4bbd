// The dialogs for a wish and for the draws that cost her nothing.
import editing { Draft }
import time
import widgets/dialog
import widgets/toasts
import ../calendar
import ../rules/lookahead { InHand }
import ../rules/pool { Id }
import ../rules/record { unsaved }
import ../rules/wishes { FreeDraws, Wish, Weekly, max_days_ahead }
import ../rules/worst_case { Copies }
import ../store/store
import ./number_fields { number_problem }
import ./plan_parts { CopiesField }

pub type WishForm = wish(Wish?) | free_draws

pub view WishDialog(form: WishForm, on.close) {
  <dialog.AlertDialog
    aria-label={if form is :free_draws { "Your draws" } else { "Wish" }}
    on.close={on.close()}
  >
    match form {
      :wish(original) => <WishFields key={original?.id} original={original} on.close={on.close()}/>
      :free_draws => <FreeDrawsFields on.close={on.close()}/>
    }
  </dialog.AlertDialog>
}

// The first open pool with no wish yet, or else any open one.
fn suggested_pool() -> Id? {
  open = store.record.pools.filter(pool => not pool.has_ended)
  open.min_by(pool => store.record.wishes.any(wish => wish.pool == pool.id))?.id
}

view WishFields(original: Wish?, on.close) {
  var pool: Id? = if original is some(wish) { wish.pool } else { suggested_pool() }
  var copies: Copies = original?.copies else 1
  var last_day: time.Date? = original?.last_day

  // Its own pool is listed even if that has ended, so that saving can say so.
  live choices = store.record.pools.filter(it => not it.has_ended or it.id == @pool)

  fn save() {
    wish = Wish {
      id: original?.id else unsaved,
      pool: @pool else return refuse("Choose a pool."),
      copies: @copies,
      last_day: @last_day else return refuse("Choose a last day."),
    }

    calendar.check_the_date()
    (today, seen) = (calendar.today, copy original)
    if store.change("Saved your wish.", record => record.save_wish(wish, today, seen: seen)) {
      on.close()
    }
  }

  // The record judges the date and gives the reason. `min` and `max` only guide the picker.
  <form novalidate on.submit={save()}>
    <h2>
      if original is none { "Add a wish" } else { "Correct a wish" }
    </h2>
    <label>
      "Pool"
      <select autofocus value={edit @pool}>
        for choice in @choices { <option value={choice.id}>{choice.name}</option> }
      </select>
    </label>
    <div class="pair">
      <CopiesField copies={edit @copies}/>
      <label>
        "Last day"
        <input
          type="date"
          required
          min={calendar.today}
          max={calendar.today.plus_days(max_days_ahead)}
          value={edit @last_day}
        />
      </label>
    </div>
    <p class="muted">"Featured prizes and gifts already logged in the pool count toward it."</p>
    <footer>
      <button type="button" on.click={on.close()}>"Cancel"</button>
      <button class="primary">"Save wish"</button>
    </footer>
  </form>
}

fn refuse(reason: Str) { toasts.show(reason, kind: :error) }

// Either may be left blank.
data TypedDraws { in_hand: InHand?, weekly: Weekly? }

view FreeDrawsFields(on.close) {
  var opened_with = store.record.free_draws

  // allow(unchecked-edit): the record refuses a save over anything but what she saw.
  var draft = Draft.of(TypedDraws { in_hand: @opened_with.in_hand, weekly: @opened_with.weekly })

  fn save(typed: TypedDraws) {
    saved = FreeDraws { in_hand: typed.in_hand else 0, weekly: typed.weekly else 0 }
    seen = @opened_with
    if store.change("Saved your draws.", record => record.save_free_draws(saved, seen)) {
      on.close()
    }
  }

  // A form's key says which item it edits. She has one set of free draws, so this never changes.
  <form edits={edit @draft} key="free draws" on.submit={save(form)}>
    <h2>"Your draws"</h2>
    <p class="muted">"All your wishes share these. They change only when you change them here."</p>
    <div class="pair">
      <label>
        "Draws in hand"
        <input
          inputmode="numeric"
          placeholder="0"
          autofocus
          value={edit @draft.in_hand}
          form-problem={number_problem(@draft.in_hand.value(), @draft.in_hand.text())}
        />
      </label>
      <label>
        "Free draws a week"
        <input
          inputmode="numeric"
          placeholder="0"
          value={edit @draft.weekly}
          form-problem={number_problem(@draft.weekly.value(), @draft.weekly.text())}
        />
      </label>
    </div>
    <footer>
      <button type="button" on.click={on.close()}>"Cancel"</button>
      <button class="primary">"Save draws"</button>
    </footer>
  </form>
}
