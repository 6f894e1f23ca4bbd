// The groups of fields in a pool's form.
import editing { Draft }
import icons { Icon }
import ../rules/odds { Reset }
import ../rules/pool { Counter, Pool }
import ../rules/pool_draft { PackDraft, PoolDraft, RulesDraft }
import ../rules/presets { Preset }
import ./number_fields { number_problem }
import ./prices

pub view RuleFields(edit rules: Draft<RulesDraft>) {
  <fieldset>
    <legend>"Start from a common pattern"</legend>
    <div class="row presets">
      for preset in Preset.all {
        <button
          type="button"
          class="small"
          aria-pressed={@rules.value() == RulesDraft(preset.rules())}
          on.click={@rules.set(RulesDraft(preset.rules()))}
        >
          {preset.label}
        </button>
      }
    </div>
  </fieldset>
  <fieldset>
    <legend>"Odds of a prize"</legend>
    <div class="pair">
      <label>"Chance on each draw (%)" <input inputmode="decimal" value={edit @rules.base}/></label>
      <label>
        "Guaranteed on draw"
        <input
          inputmode="numeric"
          placeholder="No guarantee"
          value={edit @rules.guarantee}
          form-problem={number_problem(@rules.guarantee.value(), @rules.guarantee.text())}
        />
      </label>
      <label>
        "Odds rise from draw"
        <input
          inputmode="numeric"
          placeholder="They never rise"
          value={edit @rules.ramp_from}
          form-problem={number_problem(@rules.ramp_from.value(), @rules.ramp_from.text())}
        />
      </label>
      <label>
        "Rise on each draw (%)"
        <input inputmode="decimal" placeholder="None" value={edit @rules.ramp_step}/>
      </label>
    </div>
  </fieldset>
  <fieldset>
    <legend>"The featured prize"</legend>
    <div class="pair">
      <label>
        "Chance that a prize is featured (%)"
        <input inputmode="decimal" value={edit @rules.featured_share}/>
      </label>
      <label>
        "Featured after this many others"
        <input
          inputmode="numeric"
          placeholder="No guarantee"
          value={edit @rules.loss_limit}
          form-problem={number_problem(@rules.loss_limit.value(), @rules.loss_limit.text())}
        />
      </label>
      <label>
        "Misses reset on"
        <select value={edit @rules.reset}>
          <option value={Reset.any_prize.name}>"Any prize"</option>
          <option value={Reset.featured_prize.name}>"Only the featured prize"</option>
        </select>
      </label>
      <label>
        "Given as a gift every (draws)"
        <input
          inputmode="numeric"
          placeholder="No gift"
          value={edit @rules.gift_every}
          form-problem={number_problem(@rules.gift_every.value(), @rules.gift_every.text())}
        />
      </label>
    </div>
  </fieldset>
}

table counter_label(counter: Counter) -> Str {
  :misses => "Misses"
  :losses => "Other prizes in a row"
  :points => "Gift points"
}

pub view CounterFields(edit draft: Draft<PoolDraft>, sources: [Pool]) {
  live carries_on = @draft.carry_from.value() is not none

  <fieldset>
    <legend>"Where the counters start"</legend>
    if not sources.is_empty() {
      <label>
        "Carry on from"
        <select value={edit @draft.carry_from}>
          <option value="">"No pool"</option>
          for source in sources { <option value={source.id}>{source.name}</option> }
        </select>
      </label>
    }
    <p class="muted hint">
      if not @carries_on {
        "If you're partway through a run, enter where you stood before your first logged draw."
      } else {
        "A counter that carries is shared, so a draw in either pool moves it for both."
      }
    </p>
    <div class="counters">
      for at, row in @draft.counters key at {
        label = counter_label(Counter.all[at])

        // A refused entry stops the save, so it stays in sight even if the counter is carried.
        is_refused = row.head_start.is_on() and row.head_start.value() is none
        <div>
          <label>
            {label}
            if @carries_on and row.is_carried.value() == true and not is_refused {
              <input disabled placeholder="Carried over"/>
            } else {
              <input
                inputmode="numeric"
                placeholder="0"
                value={edit @draft.counters[at].head_start}
                form-problem={number_problem(row.head_start.value(), row.head_start.text())}
              />
            }
          </label>
          if @carries_on {
            <label>
              <input
                type="checkbox"
                aria-label="Carry over: {label}"
                checked={edit @draft.counters[at].is_carried}
              />
              "Carry over"
            </label>
          }
        </div>
      }
    </div>
  </fieldset>
}

pub view PackFields(edit packs: Draft<List<PackDraft>>) {
  <fieldset>
    <legend>"What draws cost"</legend>
    <p class="muted hint">
      "List the shop's packs, by the whole draws that each one buys. Plans use these."
    </p>
    for at in 0..@packs.size key (at, @packs.size) {
      <div class="pack">
        <label class="input">
          <input
            inputmode="numeric"
            aria-label="Draws in pack {at + 1}"
            value={edit @packs[at].draws}
            form-problem={number_problem(@packs[at].draws.value(), @packs[at].draws.text())}
          />
          "draws"
        </label>
        "for"
        <label class="input">
          <input
            inputmode="decimal"
            aria-label="Price of pack {at + 1}"
            value={edit @packs[at].price}
            form-problem={number_problem(@packs[at].price.value(), @packs[at].price.text())}
          />
          {prices.currency_code}
        </label>
        <button
          type="button"
          class="icon ghost"
          aria-label="Remove pack {at + 1}"
          on.click={_ = @packs.remove(at)}
        >
          <Icon name={icons.x}/>
        </button>
      </div>
    }
    <div>
      <button type="button" on.click={_ = @packs.add()}>
        <Icon name={icons.plus}/>"Add a pack"
      </button>
    </div>
  </fieldset>
}
