import icons { Icon }
import ../state/document
import ./toolbox { Toolbox }

pub view Header() {
  <header>
    <h1>"Shifting Parish Boundaries"</h1>
    <Toolbox/>
    <button
      class="ghost icon"
      aria-label="Undo"
      data-tip="Undo"
      disabled={not document.can_undo}
      on.click={document.step_back()}
    >
      <Icon name={icons.undo_2}/>
    </button>
    <button
      class="ghost icon"
      aria-label="Redo"
      data-tip="Redo"
      disabled={not document.can_redo}
      on.click={document.step_forward()}
    >
      <Icon name={icons.redo_2}/>
    </button>
    if document.is_unreadable {
      <p class="alert warning" role="alert">
        "The atlas that this browser had saved couldn't be read, so this is the example."
      </p>
    }
  </header>
}
