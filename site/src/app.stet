// The frame around every screen.
import calls { CallError }
import icons { Icon }
import router
import site
import widgets/dialog
import widgets/toasts
import widgets/tooltips
import ./store/saved
import ./store/store
import ./store/undo_history
import ./views/backup_menu { BackupMenu, clear_sample }
import ./views/batch_form { BatchDialog }
import ./views/log
import ./views/luck_screen
import ./views/money_forms { MoneyDialogs }
import ./views/plan_screen
import ./views/pool_form
import ./views/pools
import ./views/spending
import ./views/wishes_screen

// As JavaScript, simulating the fair players for a long log takes ten seconds, and wishes whose
// pools share counters are as slow to play.
const config = site.Config { wasm: ["site/src/rules/fair_players", "site/src/rules/playout"] }

pub view Layout(children: view()) {
  <div class="shell">
    <header>
      <a class="brand" href="/"><Icon name={icons.sparkles}/>"Prize Draw Record"</a>
      <nav>
        <a href="/" aria-current={current("")}><Icon name={icons.layers}/>"Pools"</a>
        <a href="/plan" aria-current={current("plan")}><Icon name={icons.target}/>"Plan"</a>
        <a href="/wishes" aria-current={current("wishes")}><Icon name={icons.star}/>"Wishes"</a>
        <a href="/luck" aria-current={current("luck")}><Icon name={icons.clover}/>"Luck"</a>
        <a href="/log" aria-current={current("log")}><Icon name={icons.scroll_text}/>"Log"</a>
        <a href="/spending" aria-current={current("spending")}>
          <Icon name={icons.wallet}/>"Spending"
        </a>
      </nav>
      <div class="row tools">
        <button
          class="icon ghost"
          aria-label="Undo"
          data-tip="Undo"
          disabled={not undo_history.can_undo}
          on.click={undo_history.undo_change()}
        >
          <Icon name={icons.undo_2}/>
        </button>
        <button
          class="icon ghost"
          aria-label="Redo"
          data-tip="Redo"
          disabled={not undo_history.can_redo}
          on.click={undo_history.redo_change()}
        >
          <Icon name={icons.redo_2}/>
        </button>
        <BackupMenu/>
      </div>
    </header>
    <main class="flow">
      <Notices/>
      children()
    </main>
    <BatchDialog/>
    <MoneyDialogs/>
    <dialog.ConfirmDialog/>
    <toasts.ToastList/>
    <tooltips.Tooltips popup_class="tip"/>
  </div>
}

fn current(screen: Str) -> Literal? {
  if (router.segments().first() else "") == screen { "page" } else { none }
}

view Notices() {
  if saved.is_unreadable {
    <p class="alert danger" role="alert">
      "The record that's saved in this browser couldn't be read. Download a backup to keep a copy. "
      "Then restore an earlier one, or start again."
    </p>
  }
  if store.record.is_sample {
    <aside class="sample-notice">
      <span>"This is a made-up player's record. Try anything."</span>
      <button class="small" on.click={clear_sample()}>"Clear it and start my own"</button>
    </aside>
  }
}

view NotFound(error: CallError) at else in Layout {
  <title>"Not found · Prize Draw Record"</title>
  <div class="empty"><h1>{error.message}</h1><a href="/">"Back to your pools"</a></div>
}
