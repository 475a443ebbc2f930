import widgets/combobox { MultiSelect, Option }
import ../rules/atlas { Atlas }
import ../rules/land { TownlandId }
import ../rules/naming { has_part }
import ../rules/refusal { Refusal, read_name, read_term }
import ../state/document
import ../state/forms
import ../state/playhead
import ../state/selection
import ./form { DistrictField, FormDialog, KindField, YearFields }

// A townland, with the name that it had when the field showed it.
data Choice { id: TownlandId, name: Text }

fn choice_of(id: TownlandId) -> Choice { Choice { id, name: document.atlas.townland(id).name } }

// The field hides any row that's also a chip. Here the two are never the same option, so
// `choices_for` alone decides what's listed.
fn Choice.chip(self) -> Option { Option { value: "chip {Int(@id)}", label: @name } }

fn Choice.row(self) -> Option { Option { value: "row {Int(@id)}", label: @name } }

fn not_yet_chosen(chosen: [Choice]) -> List<Choice> {
  ids = Set.of(chosen.map(choice => choice.id))
  document.townlands.filter(id => not ids.has(id)).map(id => choice_of(id))
}

// Enter takes the first row, so the townland whose whole name is typed comes before the rest, even
// if it's chosen already.
fn choices_for(typed: Str, chosen: [Choice]) -> List<Choice> {
  named = document.atlas.townland_named(typed)
  var choices = not_yet_chosen(chosen).filter(it => it.id != named and has_part(it.name, typed))
  if named is some(id) { choices.insert(0, choice_of(id)) }
  choices
}

// What's chosen once the field holds these options: the chips that are left, and any new row.
fn chosen_after(options: [Option], chosen: [Choice]) -> List<Choice> {
  chosen.filter(choice => options.has(choice.chip()))
    + not_yet_chosen(chosen).filter(choice => options.has(choice.row()))
}

// All that the field shows, which may end with a name that was typed and never picked.
fn read_townlands(atlas: Atlas, chosen: [Choice], typed: Str) -> List<TownlandId> {
  var ids = List<TownlandId>()
  for choice in chosen {
    if atlas.townlands.get(choice.id)?.name != choice.name { fail Refusal.gone }
    ids.push(choice.id)
  }

  if not typed.is_blank() {
    ids.push(atlas.townland_named(typed) else fail Refusal.no_such_townland(typed.trim()))
  }

  if ids.is_empty() { fail Refusal.blank("at least one townland") }
  ids
}

// A split is a transfer to a district that has a new name.
pub view TransferForm() {
  var chosen = selection.townlands.map(id => choice_of(id))
  var typed = ""
  var kind = playhead.kind
  var district = ""
  var first = "{playhead.year}"
  var last = ""
  live offered = choices_for(@typed, @chosen).map(choice => choice.row())

  fn save() {
    forms.submit(it => {
      moving = read_townlands(it, @chosen, @typed)
      to = it.find_or_add_district(@kind, read_name(@district, "the {@kind.noun}'s name"))
      years = read_term(@first, @last)
      it.transfer(moving, to, years.first, years.last)
      playhead.show(@kind)
      playhead.go_to(years.first)
    })
  }

  <FormDialog title="Split or transfer" accept="Transfer" on.submit={save()}>
    <div class="chips">
      <label for="moving">"Townlands that move"</label>
      <MultiSelect
        id="moving"
        chosen={@chosen.map(choice => choice.chip())}
        options={@offered}
        on.search={@typed = value}
        on.change={@chosen = chosen_after(value, @chosen)}
      />
    </div>
    <KindField label="They move to" kind={edit @kind}/>
    <DistrictField kind={@kind} name={edit @district}/>
    <YearFields first={edit @first} last={edit @last} last_label="Last year, if known"/>
    <p class="muted">"With no last year, each townland stays until its next change."</p>
  </FormDialog>
}
