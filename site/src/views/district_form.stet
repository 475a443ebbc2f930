import ../rules/districts { District, DistrictId, Tint }
import ../rules/refusal { read_name }
import ../state/document
import ../state/forms
import ../state/playhead
import ./form { FormDialog, KindField }

// These follow the order of the tints in style.css.
const tint_names = ["Rose", "Green", "Yellow", "Violet", "Blue", "Orange", "Teal", "Pink"]

pub view DistrictForm(id: DistrictId) {
  var name: Text = document.atlas.district(id).name
  var tint: Tint = document.atlas.district(id).tint
  var kind = id.kind
  live books = document.atlas.registers.count((_, register) => register.district == id)

  fn save() {
    forms.submit(it => {
      district = District { name: read_name(@name, "its name"), tint: @tint }
      if @kind == id.kind {
        it.change_district(id, district)
      } else {
        _ = it.change_kind(id, @kind, district)
        playhead.show(@kind)
      }
    })
  }

  <FormDialog
    title="Edit a {id.kind.noun}"
    accept="Save"
    remove="Delete"
    on.submit={save()}
    on.remove={forms.submit(it => it.remove_district(id))}
  >
    <label>"Name" <input autofocus autocomplete="off" value={edit @name}/></label>
    <KindField label="Kind" kind={edit @kind}/>
    <div class="tints" role="group" aria-label="Colour">
      for choice in 0..districts.tint_count {
        <button
          type="button"
          class="plain"
          data-tint={choice}
          aria-label={tint_names[choice]}
          aria-pressed={choice == @tint}
          on.click={@tint = choice}
        ></button>
      }
    </div>
    <p class="muted">
      "Deleting it also deletes its clips and its {@books.with_noun("register", "registers")}."
    </p>
  </FormDialog>
}
