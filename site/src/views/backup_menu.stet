// The record lives only in this browser, so it can be saved to a file and read back.
import browser
import icons { Icon }
import router
import uploads
import widgets/dialog
import widgets/menus
import widgets/toasts
import ../calendar
import ../rules/backup { read_backup }
import ../rules/record { Record }
import ../rules/sample { is_untouched_sample }
import ../store/saved
import ../store/store
import ../store/undo_history

const unreadable_warning = "Your saved record couldn't be read, and Undo won't bring it back. To keep it, download a backup first."

pub view BackupMenu() {
  <menus.Popover class="icon ghost" aria-label="Backup" data-tip="Backup" popup_label="Your data">
    view label() { <Icon name={icons.hard_drive_download}/> }
    <div class="backup">
      <p>"Your record is kept only in this browser, so download a backup now and then."</p>
      <button on.click={download()}>"Download a backup"</button>
      <uploads.FileButton
        accept=".json,application/json"
        multiple={false}
        on.files={for file in value { restore(file) }}
      >
        "Restore a backup"
      </uploads.FileButton>
      <button class="ghost danger" on.click={erase()}>"Erase everything"</button>
    </div>
  </menus.Popover>
}

fn download() {
  Files.download(File([saved.backup_text()], "prize-draw-record-{calendar.today}.json"))
  menus.close_popover()
}

action restore(file: File) {
  skip if running

  text = await Files.read_text(file)
  menus.close_popover()
  restored = read_backup(text else "") else {
    toasts.show("That file isn't a backup from this page, or it's damaged.", kind: :error)
    return
  }

  lost = if saved.is_unreadable {
    unreadable_warning
  } else {
    "It will replace your {contents(store.record)}."
  }

  detail = "It has {contents(restored)}. {lost}"
  if await dialog.confirm("Restore this backup?", detail: detail, accept: "Restore") {
    store.replace_record(restored)
    router.push("/")
  }
}

// It asks first if anything in the sample is her own.
pub fn clear_sample() {
  if not is_untouched_sample(store.record) { return erase() }
  store.replace_record(Record())
  router.push("/")
}

action erase() {
  skip if running

  menus.close_popover()
  detail = if saved.is_unreadable {
    unreadable_warning
  } else {
    "That's {contents(store.record)}. You can undo this until you close or reload the page, change "
      + "something in another tab, or make {undo_history.max_undo_steps} more changes. To be safe, "
      + "download a backup first."
  }

  if await dialog.confirm(
    "Erase everything?",
    detail: detail,
    accept: "Erase",
    is_destructive: true,
  ) {
    store.erase_record()
    router.push("/")
  }
}

fn contents(record: Record) -> Text {
  pools = record.pools.size.with_noun("pool", "pools")
  batches = record.batches.size.with_noun("batch", "batches")
  purchases = record.purchases.size.with_noun("purchase", "purchases")
  if record.wishes.is_empty() { return "{pools}, {batches} and {purchases}" }
  "{pools}, {batches}, {purchases} and {record.wishes.size.with_noun("wish", "wishes")}"
}
