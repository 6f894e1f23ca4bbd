// The dialog that logs a batch of draws, or corrects one.
import editing { Draft }
import icons { Icon }
import time
import widgets/dialog
import ../calendar
import ../rules/batch_entry { Preview, preview_of }
import ../rules/history { Batch, BatchSize, Draw, max_batch_size }
import ../rules/odds { Outcome, certain }
import ../rules/pool { Id }
import ../rules/record { unsaved }
import ../rules/words
import ../store/store
import ./number_fields { number_problem }
import ./prize_label { PrizeLabel }

var opened: Batch? = none

pub fn open(batch: Batch) { @opened = batch }

pub fn all_misses(pool: Id, count: BatchSize) -> Batch {
  calendar.check_the_date()
  batch_entry.all_misses(store.record, pool, count, calendar.today)
}

// Logs the misses at once, unless the rules say that one of them had to be a prize.
pub fn log_misses(pool: Id, count: BatchSize) {
  batch = all_misses(pool, count)
  if preview_of(store.record, batch) is some(preview) and preview.first_broken() is not none {
    return open(batch)
  }

  store.change("Logged {count.with_noun("miss", "misses")}.", record => record.save_batch(batch))
}

pub view BatchDialog() {
  batch = @opened else return

  <dialog.AlertDialog class="batch" aria-label="Batch of draws" on.close={@opened = none}>
    <BatchForm key={batch.id} original={batch}/>
  </dialog.AlertDialog>
}

view BatchForm(original: Batch) {
  var pool = original.pool
  var date: time.Date? = original.date

  // allow(unchecked-edit): the record refuses a save over anything but what she saw.
  var count = Draft<BatchSize>.of(original.outcomes.size)

  // Marks past the count are kept, so that retyping the count doesn't lose them.
  var marks = original.outcomes + List.filled(max_batch_size - original.outcomes.size, Outcome.miss)

  live batch: Batch? = if @date is some(date) and @count.value() is some(count) {
    Batch { id: original.id, pool: @pool, date, outcomes: @marks[..count] }
  } else {
    none
  }

  live preview = if @batch is some(batch) { preview_of(store.record, batch) } else { none }

  fn cycle(at: Size) {
    has_others = store.record.pool(@pool)?.rules.featured_share != certain
    @marks[at] = match @marks[at] {
      :miss => :featured
      :featured if has_others => :other
      else => :miss
    }
  }

  // It takes the field's value so that the form checks its fields first.
  fn save(_count: BatchSize) {
    saved = copy (@batch else return)
    seen = copy original
    if store.change(
      "Saved {words.draws(saved.outcomes.size)}.",
      record => record.save_batch(saved, seen: seen),
    ) {
      @opened = none
    }
  }

  <form edits={edit @count} key={original.id} on.submit={save(form)}>
    <h2>
      if original.id == unsaved { "Log draws" } else { "Correct a batch" }
    </h2>
    <div class="fields">
      <label>
        "Pool"
        <select value={edit @pool}>
          for choice in store.record.pools { <option value={choice.id}>{choice.name}</option> }
        </select>
      </label>
      <label>
        "Date"
        <input type="date" required max={max(calendar.today, original.date)} value={edit @date}/>
      </label>
      <label>
        "Draws"
        <input
          inputmode="numeric"
          required
          autofocus
          value={edit @count}
          form-problem={number_problem(@count.value(), @count.text())}
        />
      </label>
    </div>
    if @preview is some(preview) {
      <p class="muted">
        "Tap each draw that gave a prize. Tap it again if that wasn't the featured one."
      </p>
      <div class="tiles">
        for at, draw in preview.draws key at {
          <Tile number={at + 1} draw={draw} on.click={cycle(at)}/>
        }
      </div>
      <Summary preview={preview}/>
    }
    <footer>
      <button type="button" on.click={@opened = none}>"Cancel"</button>
      <button class="primary">
        if @preview?.first_broken() is none { "Save draws" } else { "Save anyway" }
      </button>
    </footer>
  </form>
}

view Tile(number: Int, draw: Draw, on.click) {
  <button
    type="button"
    class="plain tile {draw.outcome.name}"
    class.sure={draw.odds.prize == certain}
    class.broken={draw.breaks_rules()}
    aria-label="Draw {number}: {words.outcome_name(draw.outcome)}"
    on.click={on.click()}
  >
    match draw.outcome {
      :miss => "{number}"
      :featured => <Icon name={icons.star}/>
      :other => <Icon name={icons.diamond}/>
    }
  </button>
}

view Summary(preview: Preview) {
  <div class="summary" role="status">
    <p class="result">
      <PrizeLabel kind={:featured}>"{preview.count(:featured)} featured"</PrizeLabel>
      <PrizeLabel kind={:other}>"{preview.count(:other)} other"</PrizeLabel>
      <strong class="end">"Misses: {preview.before.misses} → {preview.after.misses}"</strong>
    </p>
    for at, draw in preview.draws if draw.earned_gift key at {
      <p class="muted gift">
        "Draw {at + 1} earns a gift. That's counted for you, so don't mark it."
      </p>
    }
    if preview.first_broken() is some(at) {
      owed = if preview.draws[at].outcome == :miss {
        "had to give a prize"
      } else {
        "couldn't give any prize but the featured one"
      }
      <p class="alert warning">
        "By your rules, draw {at + 1} {owed}. Check the marks, or save if that's really what happened."
      </p>
    }
  </div>
}
