// The parts that every form shares.
import widgets/combobox
import widgets/dialog
import ../rules/districts { Kind }
import ../rules/naming { has_part }
import ../state/document
import ../state/forms

// A stray click outside doesn't close it, so nothing that's half typed is lost that way.
pub view FormDialog(
  title: Str,
  accept: Str,
  remove: Str? = none,
  children: view(),
  on.submit,
  on.remove,
) {
  <dialog.AlertDialog aria-label={title} on.close={forms.close()}>
    <form on.submit={on.submit()}>
      <h2>{title}</h2>
      children()
      if forms.problem is some(problem) {
        <p class="alert danger problem" role="alert">{problem}</p>
      }
      <footer>
        if remove is some(label) {
          <button type="button" class="ghost danger remove" on.click={on.remove()}>{label}</button>
        }
        <button type="button" on.click={forms.close()}>"Cancel"</button>
        <button class="primary">{accept}</button>
      </footer>
    </form>
  </dialog.AlertDialog>
}

pub view YearFields(
  edit first: Text,
  edit last: Text,
  first_label: Str = "First year",
  last_label: Str = "Last year",
) {
  <div class="years">
    <label>{first_label} <input inputmode="numeric" autocomplete="off" value={edit @first}/></label>
    <label>{last_label} <input inputmode="numeric" autocomplete="off" value={edit @last}/></label>
  </div>
}

pub view KindField(label: Str, edit kind: Kind) {
  <label>
    {label}
    <select value={edit @kind}>
      for choice in Kind.all { <option value={choice.name}>"A {choice.noun}"</option> }
    </select>
  </label>
}

// Typing a name that isn't on the list is how a district is founded.
pub view DistrictField(kind: Kind, edit name: Text) {
  live is_known = document.atlas.district_named(kind, @name) is not none
  live names = document.atlas.districts_of(kind).map(id => document.atlas.district(id).name)
  live offered = @names.filter(other => @is_known or has_part(other, @name))

  <label>
    {kind.title}
    <combobox.Combobox
      aria-label={kind.title}
      text={@name}
      options={@offered}
      no_options=""
      on.input={@name = value}
      on.pick={@name = value}
    >
      view row(other) { {other} }
    </combobox.Combobox>
    <small>
      if @is_known or @name.is_blank() {
        "Pick one, or type a new name."
      } else {
        "This will be a new {kind.noun}."
      }
    </small>
  </label>
}
