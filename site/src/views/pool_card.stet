// One pool's counters, and what they mean for the next draw.
import icons { Icon }
import locale
import ../rules/odds { certain }
import ../rules/pool { Counter, Pool }
import ../rules/words
import ../rules/worst_case { draws_until_prize, worst_case_draws }
import ../store/store
import ./batch_form
import ./dial { Dial }
import ./pool_menu { PoolMenu }

pub view PoolCard(pool: Pool) {
  live counters = store.history.counters(pool.id)
  live next = pool.rules.odds(@counters)

  <article class="card pool dark" aria-label={pool.name}>
    <header>
      <hgroup>
        <h2>{pool.name}</h2>
        if not pool.featured_name.is_empty() { <p>"Featuring {pool.featured_name}"</p> }
      </hgroup>
      <div class="row tools">
        <a class="button ghost small" href="/plan?pool={pool.id}" aria-label="Plan for {pool.name}">
          <Icon name={icons.target}/>"Plan"
        </a>
        <PoolMenu pool={pool}/>
      </div>
    </header>
    <div class="standing">
      <Dial rules={pool.rules} counters={@counters}/>
      <dl>
        <Fact label="Prize on the next draw" is_certain={@next.prize == certain}>
          {words.percent(@next.prize)}
        </Fact>
        if pool.rules.featured_share < certain {
          <Fact label="That prize is featured" is_certain={@next.featured == certain}>
            {words.percent(@next.featured)}
          </Fact>
        }
        <Fact label="Prize drawn within">{within(draws_until_prize(pool.rules, @counters))}</Fact>
        <Fact label="Featured prize within">
          {within(worst_case_draws(pool.rules, @counters, 1))}
        </Fact>
      </dl>
    </div>
    if pool.rules.gift_every is some(price) {
      <label class="tracker">
        <span>"{@counters.points} of {price} points toward a gift"</span>
        <progress max={price} value={@counters.points}></progress>
      </label>
    }
    if pool.rules.loss_limit is some(limit) and limit > 1 {
      <label class="tracker">
        <span>"{@counters.losses} of {limit} other prizes in a row"</span>
        <progress max={limit} value={@counters.losses}></progress>
      </label>
    }
    <CarryNote pool={pool}/>
    <div class="buttons">
      <button aria-label="+1 miss in {pool.name}" on.click={batch_form.log_misses(pool.id, 1)}>
        "+1 miss"
      </button>
      <button aria-label="+10 misses in {pool.name}" on.click={batch_form.log_misses(pool.id, 10)}>
        "+10 misses"
      </button>
      <button
        class="primary"
        aria-label="Log draws in {pool.name}"
        on.click={batch_form.open(batch_form.all_misses(pool.id, 10))}
      >
        "Log draws"
      </button>
    </div>
  </article>
}

fn within(draws: Int?) -> Text { words.draws(draws else return "No guarantee") }

view Fact(label: Str, is_certain: Bool = false, children: view()) {
  <div><dt>{label}</dt><dd class.certain={is_certain}>children()</dd></div>
}

view CarryNote(pool: Pool) {
  carry = pool.carry else return
  source = store.record.pool(carry.from) else return
  carried = Counter.all.filter(counter => carry.counters.has(counter))

  if carried.is_empty() { return }
  <p class="carry-note">
    <Icon name={icons.link}/>
    "Shares {locale.list(carried.map(counter => "{words.counter_name(counter)}"))} with {source.name}"
  </p>
}
