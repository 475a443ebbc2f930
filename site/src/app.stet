import widgets/tooltips
import ./state/document
import ./state/forms
import ./state/playhead
import ./views/birth_form { BirthForm }
import ./views/finder { Finder }
import ./views/header { Header }
import ./views/stage { Stage }

view Page() {
  <div class="app">
    <Header/>
    <main>
      <div style.height="30rem"><Stage/></div>
      <input
        type="range"
        aria-label="Year"
        min={document.period.first}
        max={document.period.last}
        value={Int(playhead.year)}
        on.input={playhead.go_to(value)}
      />
    </main>
    <aside><Finder/></aside>
    if forms.current is some(form) { <OpenForm form={form}/> }
    <tooltips.Tooltips/>
  </div>
}

view OpenForm(form: forms.Form) {
  match form {
    :birth(id) => <BirthForm id={id}/>
  }
}
