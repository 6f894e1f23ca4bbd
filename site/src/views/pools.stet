// The first screen, with a card for each pool.
import ../app { Layout }
import ../store
import ./pool_card { PoolCard }
import ./welcome { Welcome }

view Pools() at "/" in Layout {
  <title>"Prize Draw Record"</title>
  if store.record.pools.is_empty() {
    <Welcome/>
    return
  }
  <header>
    <hgroup><h1>"Pools"</h1><p>"Where each of your counters stands."</p></hgroup>
  </header>
  <div class="pool-cards">
    for pool in store.record.pools if not pool.has_ended { <PoolCard pool={pool}/> }
  </div>
}
