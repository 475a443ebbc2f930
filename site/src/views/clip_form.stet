import ../rules/districts { Kind }
import ../rules/history { Clip, Stay }
import ../rules/land { TownlandId }
import ../rules/refusal { read_name, read_term }
import ../state/document
import ../state/forms
import ./form { DistrictField, FormDialog, YearFields }

// Edits a clip, or fills years that have none.
pub view ClipForm(id: TownlandId, kind: Kind, stay: Stay) {
  live saved = stay.district.map(district => Clip { district, years: stay.years })
  live townland = document.atlas.townlands.get(id)?.name else "a deleted townland"
  var name = if stay.district is some(district) {
    document.atlas.district(district).name
  } else {
    ""
  }

  var first = "{stay.years.first}"
  var last = stay.years.last.map(year => "{year}") else ""

  fn save() {
    forms.submit(it => {
      district = it.find_or_add_district(kind, read_name(@name, "the {kind.noun}'s name"))
      if @saved is some(clip) { it.remove_clip(id, clip) }
      it.assign(id, Clip { district, years: read_term(@first, @last) })
    })
  }

  <FormDialog
    title="{kind.title} of {@townland}"
    accept="Save"
    remove={if @saved is none { none } else { "Delete" }}
    on.submit={save()}
    on.remove={if @saved is some(clip) { forms.submit(it => it.remove_clip(id, clip)) }}
  >
    <DistrictField kind={kind} name={edit @name}/>
    <YearFields first={edit @first} last={edit @last}/>
    <p class="muted">
      "A townland is in one {kind.noun} at a time, so any other clip for these years gives way. "
      "With no last year, the clip has no end."
    </p>
  </FormDialog>
}
