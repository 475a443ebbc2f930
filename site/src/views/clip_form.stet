import ../rules/districts { Kind }
import ../rules/history { Clip }
import ../rules/land { TownlandId }
import ../rules/refusal { read_name, read_span }
import ../rules/stretches { Stretch }
import ../state/document
import ../state/forms
import ./form { DistrictField, FormDialog, YearFields }

// Edits a clip, or fills a stretch that has none.
pub view ClipForm(id: TownlandId, kind: Kind, stretch: Stretch) {
  live saved = stretch.district.map(district => Clip { district, years: stretch.years })
  live townland = document.atlas.townlands.get(id)?.name else "a deleted townland"
  var name = if stretch.district is some(district) {
    document.atlas.district(district).name
  } else {
    ""
  }

  var first = "{stretch.years.first}"
  var last = "{stretch.years.last}"

  fn save() {
    forms.submit(it => {
      district = it.find_or_add_district(kind, read_name(@name, "the {kind.noun}'s name"))
      if @saved is some(clip) { it.remove_clip(id, clip) }
      it.assign(id, Clip { district, years: read_span(@first, @last) })
    })
  }

  <FormDialog
    title="{kind.title} of {@townland}"
    accept="Save"
    remove={if @saved is none { none } else { "Delete" }}
    on.submit={save()}
    on.remove={if @saved is some(clip) { forms.submit(it => it.remove_clip(id, clip)) }}
  >
    <DistrictField kind={kind} name={edit @name}/>
    <YearFields first={edit @first} last={edit @last}/>
    <p class="muted">
      "A townland is in one {kind.noun} at a time, so any other clip for these years gives way."
    </p>
  </FormDialog>
}
