// The things that are done to a pool now and then.
import icons { Icon }
import widgets/dialog
import widgets/menus
import ../rules/pool { Pool }
import ../store/store

pub view PoolMenu(pool: Pool) {
  <menus.Menu class="icon ghost" aria-label="More for {pool.name}">
    view label() { <Icon name={icons.ellipsis}/> }
    <menus.MenuLink href="/pools/{pool.id}">"Edit rules and prices"</menus.MenuLink>
    <menus.MenuLink href="/new-pool?after={pool.id}">"Add the pool that follows it"</menus.MenuLink>
    <menus.MenuItem on.click={set_ended(pool, not pool.has_ended)}>
      if pool.has_ended { "Reopen" } else { "Mark as ended" }
    </menus.MenuItem>
    <menus.MenuItem class="danger" on.click={delete(pool)}>"Delete"</menus.MenuItem>
  </menus.Menu>
}

fn set_ended(pool: Pool, has_ended: Bool) {
  done = if has_ended {
    "{pool.name} has ended. Its draws still count."
  } else {
    "Reopened {pool.name}."
  }

  store.change(done, record => record.save_pool(Pool { ..pool, has_ended }, seen: pool))
}

action delete(pool: Pool) {
  skip if running

  has_wish = store.record.wishes.any(wish => wish.pool == pool.id)
  lost = if has_wish { "Its wish and its draws" } else { "Its draws" }
  detail = "{lost} go too, which changes your luck and any counter that it shares. To keep them, mark it as ended."
  if await dialog.confirm(
    "Delete {pool.name}?",
    detail: detail,
    accept: "Delete pool",
    is_destructive: true,
  ) {
    store.change("Deleted {pool.name}.", record => record.remove_pool(pool))
  }
}
