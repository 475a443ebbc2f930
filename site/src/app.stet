import ./state/document
import ./state/playhead
import ./views/finder { Finder }
import ./views/stage { Stage }

view Page() {
  <div class="app">
    <header><h1>"Shifting Parish Boundaries"</h1></header>
    <main>
      <div style.height="30rem"><Stage/></div>
      <input
        type="range"
        aria-label="Year"
        min={document.period.first}
        max={document.period.last}
        value={Int(playhead.year)}
        on.input={playhead.go_to(value)}
      />
    </main>
    <aside><Finder/></aside>
  </div>
}
