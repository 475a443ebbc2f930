// The parts that every form shares.
import widgets/dialog
import ../state/forms

// A stray click outside doesn't close it, so nothing that's half typed is lost that way.
pub view FormDialog(
  title: Str,
  accept: Str,
  remove: Str? = none,
  children: view(),
  on.submit,
  on.remove,
) {
  <dialog.AlertDialog aria-label={title} on.close={forms.close()}>
    <form on.submit={on.submit()}>
      <h2>{title}</h2>
      children()
      if forms.problem is some(problem) { <p class="alert danger" role="alert">{problem}</p> }
      <footer>
        if remove is some(label) {
          <button type="button" class="ghost danger remove" on.click={on.remove()}>{label}</button>
        }
        <button type="button" on.click={forms.close()}>"Cancel"</button>
        <button class="primary">{accept}</button>
      </footer>
    </form>
  </dialog.AlertDialog>
}

pub view YearFields(
  edit first: Text,
  edit last: Text,
  first_label: Str = "First year",
  last_label: Str = "Last year",
) {
  <div class="years">
    <label>{first_label} <input inputmode="numeric" autocomplete="off" value={edit @first}/></label>
    <label>{last_label} <input inputmode="numeric" autocomplete="off" value={edit @last}/></label>
  </div>
}
