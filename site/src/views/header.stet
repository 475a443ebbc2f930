import icons { Icon }
import uploads
import widgets/menus { Menu, MenuItem }
import ../state/document
import ../state/files
import ../state/forms
import ./toolbox { Toolbox }

pub view Header() {
  <header>
    <h1>"Shifting Parish Boundaries"</h1>
    <div class="tools"><Toolbox/></div>
    <button
      class="ghost icon"
      aria-label="Undo"
      data-tip="Undo"
      disabled={not document.can_undo}
      on.click={document.step_back()}
    >
      <Icon name={icons.undo_2}/>
    </button>
    <button
      class="ghost icon"
      aria-label="Redo"
      data-tip="Redo"
      disabled={not document.can_redo}
      on.click={document.step_forward()}
    >
      <Icon name={icons.redo_2}/>
    </button>
    <FileButtons/>
    <button class="ghost" on.click={forms.open(:help)}><Icon name={icons.info}/>"Help"</button>
    if document.is_overtaken {
      <p class="alert danger" role="alert">
        "Your changes aren't saved, because another tab has changed the atlas. "
        "Download this one to keep them, or reload to see the other tab's."
      </p>
    } else if document.is_unsaved {
      <p class="alert danger" role="alert">
        "This browser couldn't save your changes. Download the atlas to keep them."
      </p>
    } else if document.is_unreadable {
      <p class="alert warning" role="alert">
        "The atlas that this browser had saved couldn't be read, so this is the example."
      </p>
    }
  </header>
}

view FileButtons() {
  <uploads.FileButton
    class="ghost"
    accept=".json"
    multiple={false}
    on.files={for file in value { files.open(file) }}
  >
    <Icon name={icons.folder_open}/>"Open"
  </uploads.FileButton>
  <button class="ghost" on.click={files.download()}><Icon name={icons.download}/>"Download"</button>
  <Menu class="ghost">
    view label() { <Icon name={icons.file_plus}/>"New" }
    <MenuItem on.click={files.start_blank()}>"Blank atlas"</MenuItem>
    <MenuItem on.click={files.open_example()}>"The example"</MenuItem>
  </Menu>
}
