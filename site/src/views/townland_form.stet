import ../rules/land { TownlandId }
import ../rules/mesh { PlotIndex }
import ../rules/refusal { read_name }
import ../state/document
import ../state/forms
import ../state/selection
import ./form { FormDialog }

pub view NewTownlandForm(plots: [PlotIndex]) {
  var name = ""

  <FormDialog
    title="Name this townland"
    accept="Add"
    on.submit={forms.submit(
      it => selection.pick(it.add_townland(read_name(@name, "its name"), plots))
    )}
  >
    <label>"Name" <input autofocus autocomplete="off" value={edit @name}/></label>
  </FormDialog>
}

pub view TownlandForm(id: TownlandId) {
  var name: Text = document.atlas.townland(id).name

  <FormDialog
    title="Edit a townland"
    accept="Save"
    remove="Delete"
    on.submit={forms.submit(it => it.rename_townland(id, read_name(@name, "its name")))}
    on.remove={forms.submit(it => it.remove_townland(id))}
  >
    <label>"Name" <input autofocus autocomplete="off" value={edit @name}/></label>
  </FormDialog>
}
