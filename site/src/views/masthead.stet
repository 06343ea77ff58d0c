import icons { Icon }
import ../desk
import ./files { FileButtons }
import ./help { HelpButton }
import ./objects { NewObjectButton, ObjectMenu }

pub view Masthead() {
  <header class="masthead">
    <span class="name">
      "Who Is Repeating Whom " <small>"An ownership history, less what was only copied"</small>
    </span>
    <HelpButton/>
    <NewObjectButton/>
    <ObjectMenu/>
    <FileButtons/>
    <button
      class="ghost icon"
      aria-label="Undo"
      data-tip="Undo"
      disabled={not desk.can_undo}
      on.click={desk.undo()}
    >
      <Icon name={icons.undo_2}/>
    </button>
    <button
      class="ghost icon"
      aria-label="Redo"
      data-tip="Redo"
      disabled={not desk.can_redo}
      on.click={desk.redo()}
    >
      <Icon name={icons.redo_2}/>
    </button>
  </header>
}
