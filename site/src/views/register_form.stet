import ../rules/districts { Register, RegisterId }
import ../rules/events { LifeEvent }
import ../rules/refusal { read_events, read_name, read_span }
import ../state/document
import ../state/forms
import ../state/playhead
import ./form { DistrictField, FormDialog, KindField, YearFields }

pub view RegisterForm(id: RegisterId?) {
  live saved = if id is some(known) { document.atlas.registers.get(known) } else { none }
  var title = @saved?.title else ""
  var kind = @saved?.district.kind else playhead.kind
  var district = @saved.map(register => document.atlas.district(register.district).name) else ""
  var first = @saved.map(register => "{register.years.first}") else ""
  var last = @saved.map(register => "{register.years.last}") else ""
  var note = @saved?.note else ""
  var ticks = LifeEvent.all.map(recorded => @saved?.records(recorded) else false)

  fn save() {
    forms.submit(it => {
      register = Register {
        title: read_name(@title, "the register's title"),
        district: it.find_or_add_district(@kind, read_name(@district, "the {@kind.noun}'s name")),
        years: read_span(@first, @last),
        note: @note.trim(),
        events: read_events(@ticks),
      }

      if id is some(known) {
        it.change_register(known, register)
      } else {
        it.add_register(register)
      }
    })
  }

  <FormDialog
    title={if id is none { "Add a register" } else { "Edit a register" }}
    accept="Save"
    remove={if id is none { none } else { "Delete" }}
    on.submit={save()}
    on.remove={if id is some(known) { forms.submit(it => it.remove_register(known)) }}
  >
    <label>"Title" <input autofocus autocomplete="off" value={edit @title}/></label>
    <fieldset class="events">
      <legend>"It records"</legend>
      for i, choice in LifeEvent.all key i {
        <label><input type="checkbox" checked={edit @ticks[i]}/>{choice.plural_title}</label>
      }
      <small class="muted">
        "Baptisms count as births, and burials as deaths. "
        "If a book's events cover different years, enter it once for each."
      </small>
    </fieldset>
    <KindField label="Kept by" kind={edit @kind}/>
    <DistrictField kind={@kind} name={edit @district}/>
    <YearFields first={edit @first} last={edit @last}/>
    <label>"Where to find it" <input autocomplete="off" value={edit @note}/></label>
    <p class="muted">"If years are missing from the middle of a book, add each surviving part."</p>
  </FormDialog>
}
