// The groups of fields in a pool's form.
import icons { Icon }
import ../rules/odds { Reset }
import ../rules/pool { Counter, Pool }
import ../rules/pool_draft { PackDraft, PoolDraft, RulesDraft }
import ../rules/presets { Preset }
import ../store

pub view RuleFields(edit rules: RulesDraft) {
  <fieldset>
    <legend>"Start from a common pattern"</legend>
    <div class="row presets">
      for preset in Preset.all {
        <button
          type="button"
          class="small"
          aria-pressed={@rules == RulesDraft(preset.rules())}
          on.click={@rules = RulesDraft(preset.rules())}
        >
          {preset.label}
        </button>
      }
    </div>
  </fieldset>
  <fieldset>
    <legend>"Odds of a prize"</legend>
    <div class="pair">
      <label>"Chance on each draw (%)" <input inputmode="decimal" value={edit @rules.base}/></label>
      <label>
        "Guaranteed on draw"
        <input inputmode="numeric" placeholder="No guarantee" value={edit @rules.guarantee}/>
      </label>
      <label>
        "Odds rise from draw"
        <input inputmode="numeric" placeholder="They never rise" value={edit @rules.ramp_from}/>
      </label>
      <label>
        "Rise on each draw (%)"
        <input inputmode="decimal" placeholder="None" value={edit @rules.ramp_step}/>
      </label>
    </div>
  </fieldset>
  <fieldset>
    <legend>"The featured prize"</legend>
    <div class="pair">
      <label>
        "Chance that a prize is featured (%)"
        <input inputmode="decimal" value={edit @rules.featured_share}/>
      </label>
      <label>
        "Featured after this many others"
        <input inputmode="numeric" placeholder="No guarantee" value={edit @rules.loss_limit}/>
      </label>
      <label>
        "Misses reset on"
        <select value={edit @rules.reset}>
          <option value={Reset.any_prize.name}>"Any prize"</option>
          <option value={Reset.featured_prize.name}>"Only the featured prize"</option>
        </select>
      </label>
      <label>
        "Given as a gift every (draws)"
        <input inputmode="numeric" placeholder="No gift" value={edit @rules.gift_every}/>
      </label>
    </div>
  </fieldset>
}

table counter_label(counter: Counter) -> Str {
  :misses => "Misses"
  :losses => "Other prizes in a row"
  :points => "Gift points"
}

pub view CounterFields(edit draft: PoolDraft, sources: [Pool]) {
  <fieldset>
    <legend>"Where the counters start"</legend>
    if not sources.is_empty() {
      <label>
        "Carry on from"
        <select value={edit @draft.carry_from}>
          <option value="">"No pool"</option>
          for source in sources { <option value={source.id}>{source.name}</option> }
        </select>
      </label>
    }
    <p class="muted hint">
      if @draft.carry_from is none {
        "If you're partway through a run, enter where you stood before your first logged draw."
      } else {
        "A counter that carries is shared, so a draw in either pool moves it for both."
      }
    </p>
    <div class="counters">
      for at, row in @draft.counters {
        label = counter_label(row.counter)
        <div>
          <label>
            {label}
            if @draft.carry_from is not none and row.is_carried {
              <input disabled placeholder="Carried over"/>
            } else {
              <input
                inputmode="numeric"
                placeholder="0"
                value={edit @draft.counters[at].head_start}
              />
            }
          </label>
          if @draft.carry_from is not none {
            <label>
              <input
                type="checkbox"
                aria-label="Carry over: {label}"
                checked={edit @draft.counters[at].is_carried}
              />
              "Carry over"
            </label>
          }
        </div>
      }
    </div>
  </fieldset>
}

pub view PackFields(edit packs: List<PackDraft>) {
  <fieldset>
    <legend>"What draws cost"</legend>
    <p class="muted hint">
      "List the shop's packs, by the whole draws that each one buys. Plans use these."
    </p>
    for at in 0..@packs.size key (at, @packs.size) {
      <div class="pack">
        <span class="input">
          <input
            inputmode="numeric"
            aria-label="Draws in pack {at + 1}"
            value={edit @packs[at].draws}
          />
          "draws"
        </span>
        "for"
        <span class="input">
          <input
            inputmode="decimal"
            aria-label="Price of pack {at + 1}"
            value={edit @packs[at].price}
          />
          {store.currency_code}
        </span>
        <button
          type="button"
          class="icon ghost"
          aria-label="Remove pack {at + 1}"
          on.click={_ = @packs.remove(at)}
        >
          <Icon name={icons.x}/>
        </button>
      </div>
    }
    <div>
      <button type="button" on.click={@packs.push(PackDraft {})}>
        <Icon name={icons.plus}/>"Add a pack"
      </button>
    </div>
  </fieldset>
}
