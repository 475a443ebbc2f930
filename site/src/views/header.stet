import icons { Icon }
import uploads
import widgets/menus { Menu, MenuItem }
import ../state/document
import ../state/files
import ../state/forms
import ../state/unreadable
import ./toolbox { Toolbox }

pub view Header() {
  <header>
    <h1>"Shifting Parish Boundaries"</h1>
    <div class="tools"><Toolbox/></div>
    <button
      class="ghost icon"
      aria-label="Undo"
      data-tip="Undo"
      disabled={not document.can_undo}
      on.click={document.step_back()}
    >
      <Icon name={icons.undo_2}/>
    </button>
    <button
      class="ghost icon"
      aria-label="Redo"
      data-tip="Redo"
      disabled={not document.can_redo}
      on.click={document.step_forward()}
    >
      <Icon name={icons.redo_2}/>
    </button>
    <FileButtons/>
    <button class="ghost" on.click={forms.open(:help)}><Icon name={icons.info}/>"Help"</button>
    if document.is_overtaken {
      <p class="alert danger" role="alert">
        "Your changes aren't saved, because another tab has changed the atlas. "
        "Download this one to keep them, or reload to see the other tab's."
      </p>
    } else if document.is_unsaved {
      <p class="alert danger" role="alert">
        "This browser couldn't save your changes. Download the atlas to keep them."
      </p>
    }
    for i, text in unreadable.texts key i { <UnreadableSave text={text} number={i + 1}/> }
  </header>
}

view UnreadableSave(text: Str, number: Int) {
  live name = if number == 1 { "the unreadable save" } else { "unreadable save {number}" }

  <div class="alert warning unreadable">
    <p role="alert">
      "An atlas that this browser had saved couldn't be read, so it wasn't opened. "
      "It's kept until you discard it."
    </p>
    <button class="small" on.click={unreadable.download(text)}>"Download {@name}"</button>
    <button class="small" on.click={unreadable.ask_to_discard(text)}>"Discard {@name}"</button>
  </div>
}

view FileButtons() {
  <uploads.FileButton
    class="ghost"
    accept=".json"
    multiple={false}
    on.files={for file in value { files.open(file) }}
  >
    <Icon name={icons.folder_open}/>"Open"
  </uploads.FileButton>
  <button class="ghost" on.click={files.download()}><Icon name={icons.download}/>"Download"</button>
  <Menu class="ghost">
    view label() { <Icon name={icons.file_plus}/>"New" }
    <MenuItem on.click={files.start_blank()}>"Blank atlas"</MenuItem>
    <MenuItem on.click={files.open_example()}>"The example"</MenuItem>
  </Menu>
}
