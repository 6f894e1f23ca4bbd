// The first screen, with a card for each pool.
import icons { Icon }
import ../app { Layout }
import ../rules/words
import ../store/store
import ./limit_bar { LimitBar }
import ./pool_card { PoolCard }
import ./pool_menu { PoolMenu }
import ./welcome { Welcome }

view Pools() at "/" in Layout {
  <title>"Prize Draw Record"</title>
  if store.record.pools.is_empty() {
    <Welcome/>
    return
  }
  <header>
    <hgroup><h1>"Pools"</h1><p>"Where each of your counters stands."</p></hgroup>
    <a class="button" href="/new-pool"><Icon name={icons.plus}/>"Add a pool"</a>
  </header>
  <div class="pool-cards">
    for pool in store.record.pools if not pool.has_ended { <PoolCard pool={pool}/> }
  </div>
  <LimitBar/>
  <EndedPools/>
}

view EndedPools() {
  ended = store.record.pools.filter(pool => pool.has_ended)

  if ended.is_empty() { return }
  <section>
    <h2>"Ended pools"</h2>
    <ul class="list ended">
      for pool in ended {
        drawn = store.history.draws.count(draw => draw.pool == pool.id)
        <li><div>{pool.name}<small>{words.draws(drawn)}</small></div><PoolMenu pool={pool}/></li>
      }
    </ul>
  </section>
}
