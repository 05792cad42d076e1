import icons { Icon }
import ../commands { perform }
import ../notebook
import ./icon_button { IconButton }

pub view Toolbar() {
  <div class="toolbar">
    <IconButton
      icon={icons.undo_2}
      tip="Undo"
      disabled={not notebook.can_undo}
      on.click={perform(:undo)}
    />
    <IconButton
      icon={icons.redo_2}
      tip="Redo"
      disabled={not notebook.can_redo}
      on.click={perform(:redo)}
    />
    <button class="primary" aria-label="Add a box" on.click={perform(:add_work)}>
      <Icon name={icons.plus}/><span class="wide-only">"Add a box"</span>
    </button>
  </div>
}
