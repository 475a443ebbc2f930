import widgets/dialog
import widgets/shortcuts
import ../state/commands
import ../state/forms

pub view Help() {
  <dialog.Dialog aria-label="How it works" class="help" on.close={forms.close()}>
    <h2>"How it works"</h2>
    <p>
      "A family could stay in one townland while the parishes and districts moved around it. "
      "Enter what moved and when, and this page works out which books would have recorded them. "
      "The example's places and people are made up."
    </p>
    <div class="halves">
      <ol>
        <li><b>"Sketch"</b> " each townland by drawing a loop on the map."</li>
        <li>
          <b>"Split or transfer"</b>
          " puts townlands in a district from a given year. Shift-click to select several."
        </li>
        <li>
          <b>"Trim"</b>
          " a clip on the timeline by dragging its end, or click it to type the years."
        </li>
        <li><b>"Add a register"</b> " for each book that survives, and tick what it records."</li>
        <li>
          <b>"Find a birth,"</b>
          " a marriage or a death, to get the books, the years to read in each, and the gaps."
        </li>
      </ol>
      <shortcuts.Sheet commands={commands.all}/>
    </div>
    <p class="muted">"Your atlas is saved in this browser only. Download it to keep a copy."</p>
    <button class="primary" on.click={forms.close()}>"Close"</button>
  </dialog.Dialog>
}
