// The buttons at the end of a table's row. A deletion asks no question, since Undo reverses it.
import icons { Icon }

pub view RowButtons(name: Str, on.correct, on.delete) {
  <div class="row tools">
    <button
      class="icon ghost small"
      aria-label="Correct {name}"
      data-tip="Correct"
      on.click={on.correct()}
    >
      <Icon name={icons.pencil}/>
    </button>
    <button
      class="icon ghost small"
      aria-label="Delete {name}"
      data-tip="Delete"
      on.click={on.delete()}
    >
      <Icon name={icons.trash_2}/>
    </button>
  </div>
}
