// The screen on which a pool is described, with its rules read back beside the form.
import editing { Draft }
import router
import ../app { Layout }
import ../rules/odds { Counters }
import ../rules/pool { Carry, Counter, Id, Pool }
import ../rules/pool_draft { PoolDraft }
import ../rules/presets { Preset }
import ../rules/record { unsaved }
import ../rules/words
import ../store/store
import ./dial { Dial }
import ./pool_fields { CounterFields, PackFields, RuleFields }

// A pool that comes after another starts with that one's rules and prices.
view NewPool(after: Id? = none) at "/new-pool" in Layout {
  blank = Pool { id: unsaved, name: "", rules: Preset.coin_flip.rules() }
  pool = if after is some(from) and store.record.pool(from) is some(earlier) {
    Pool {
      ..blank,
      rules: earlier.rules,
      packs: earlier.packs,
      carry: Carry { from, counters: earlier.carry?.counters else [:misses, :losses] },
    }
  } else {
    blank
  }

  <title>"New pool · Prize Draw Record"</title>
  <header>
    <hgroup>
      <h1>"New pool"</h1>
      <p>"Copy the rules from your game's rates screen. A prize is its top rank, such as a 5★."</p>
    </hgroup>
  </header>
  <PoolForm key={after} original={pool}/>
}

view EditPool(id: Id) at "/pools/{id}" in Layout {
  <title>"Edit a pool · Prize Draw Record"</title>
  if store.record.pool(id) is some(pool) {
    <header>
      <hgroup>
        <h1>"Edit {pool.name}"</h1>
        <p>
          "New rules apply to the draws already logged here. If the game changed, add a new pool."
        </p>
      </hgroup>
    </header>
    <PoolForm key={id} original={pool}/>
  } else {
    <div class="empty"><h1>"There's no such pool"</h1><a href="/">"Back to your pools"</a></div>
  }
}

view PoolForm(original: Pool) {
  var opened_with = original

  // allow(unchecked-edit): the record refuses a save over anything but what she saw.
  var draft = Draft.of(PoolDraft(@opened_with))
  var problem: Text? = none

  fn save(entered: PoolDraft) {
    pool = entered.finish(original, store.record.pools) catch error {
      @problem = error.message
      return
    }

    // The form leaves `has_ended` as it now is, so a change to that is no clash.
    seen = Pool { ..@opened_with, has_ended: original.has_ended }
    if store.change("Saved {pool.name}.", record => record.save_pool(pool, seen: seen)) {
      router.push("/")
    }
  }

  <div class="editor">
    <form edits={edit @draft} key={original.id} on.submit={save(form)} on.input={@problem = none}>
      <div class="pair">
        <label>"Name" <input maxlength="60" autofocus value={edit @draft.name}/></label>
        <label>
          "Featured prize"
          <input maxlength="40" placeholder="Optional" value={edit @draft.featured_name}/>
        </label>
      </div>
      <RuleFields rules={edit @draft.rules}/>
      <CounterFields
        draft={edit @draft}
        sources={store.record.pools.filter(pool => pool.id < original.id)}
      />
      <PackFields packs={edit @draft.packs}/>
      if @problem is some(message) { <p class="alert danger" role="alert">{message}</p> }
      <footer>
        <a class="button" href="/">"Cancel"</a>
        <button class="primary">"Save pool"</button>
      </footer>
    </form>
    <ReadBack draft={@draft}/>
  </div>
}

view ReadBack(draft: Draft<PoolDraft>) {
  live described = describe(draft)

  <aside class="card dark read-back">
    <h2>"Your rules, in words"</h2>
    if @described is some(pool) {
      <Dial rules={pool.rules} counters={Counters { misses: starting_misses(draft) }}/>
      <ul>
        for at, line in words.describe(pool) key at { <li>{line}</li> }
      </ul>
    } else {
      <p class="muted">"They'll show here once the odds are filled in and make sense together."</p>
    }
  </aside>
}

fn describe(draft: Draft<PoolDraft>) -> Pool? {
  rules = (try draft.rules.value()).finish() catch _ { return none }
  Pool {
    id: unsaved,
    name: draft.name.text(),
    featured_name: draft.featured_name.text().trim(),
    rules,
  }
}

fn starting_misses(draft: Draft<PoolDraft>) -> Size {
  misses = draft.counters[Int(Counter.misses)]
  if misses.is_carried.value() == true
      and draft.carry_from.value() is some(from)
      and store.record.pool(from) is not none {
    store.history.counters(from).misses
  } else {
    misses.head_start.value() else 0
  }
}
