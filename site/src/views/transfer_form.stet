import widgets/combobox { MultiSelect, Option }
import ../rules/atlas { Atlas }
import ../rules/land { TownlandId }
import ../rules/naming { has_part }
import ../rules/refusal { Refusal, read_name, read_term }
import ../state/document
import ../state/forms
import ../state/playhead
import ../state/selection
import ./form { DistrictField, FormDialog, KindField, YearFields }

fn option_for(id: TownlandId) -> Option {
  Option { value: "{Int(id)}", label: document.atlas.townland(id).name }
}

fn townland_of(option: Option) -> TownlandId {
  TownlandId(option.value.to_int() else panic("an option's value is an id"))
}

// The field leaves what's chosen out of its list. So a townland that's named again is offered with
// this value in place of its id, and picking it adds nothing.
const named_again = "again"

// Enter takes the first option, so the townland whose whole name is typed comes before the rest.
fn options_for(typed: Str, chosen: [Option]) -> List<Option> {
  named = document.atlas.townland_named(typed)
  var options = document.townlands
    .filter(id => id != named)
    .map(id => option_for(id))
    .filter(option => has_part(option.label, typed))

  if named is some(id) {
    var first = option_for(id)
    if chosen.any(option => townland_of(option) == id) { first.value = named_again }
    options.insert(0, first)
  }

  options
}

// All that the field shows, which may end with a name that was typed and never picked.
fn read_townlands(atlas: Atlas, chosen: [Option], typed: Str) -> List<TownlandId> {
  var ids = List<TownlandId>()
  for option in chosen {
    id = townland_of(option)
    if atlas.townlands.get(id)?.name != option.label { fail Refusal.gone }
    ids.push(id)
  }

  if not typed.is_blank() {
    ids.push(atlas.townland_named(typed) else fail Refusal.no_such_townland(typed.trim()))
  }

  if ids.is_empty() { fail Refusal.blank("at least one townland") }
  ids
}

// A split is a transfer to a district that has a new name.
pub view TransferForm() {
  var chosen = selection.townlands.map(id => option_for(id))
  var typed = ""
  var kind = playhead.kind
  var district = ""
  var first = "{playhead.year}"
  var last = ""
  live offered = options_for(@typed, @chosen)

  fn save() {
    forms.submit(it => {
      moving = read_townlands(it, @chosen, @typed)
      to = it.find_or_add_district(@kind, read_name(@district, "the {@kind.noun}'s name"))
      years = read_term(@first, @last)
      it.transfer(moving, to, years.first, years.last)
      playhead.show(@kind)
      playhead.go_to(years.first)
    })
  }

  <FormDialog title="Split or transfer" accept="Transfer" on.submit={save()}>
    <div class="chips">
      <label for="moving">"Townlands that move"</label>
      <MultiSelect
        id="moving"
        chosen={@chosen}
        options={@offered}
        on.search={@typed = value}
        on.change={@chosen = value.filter(option => option.value != named_again)}
      />
    </div>
    <KindField label="They move to" kind={edit @kind}/>
    <DistrictField kind={@kind} name={edit @district}/>
    <YearFields first={edit @first} last={edit @last} last_label="Last year, if known"/>
    <p class="muted">"With no last year, each townland stays until its next change."</p>
  </FormDialog>
}
