import ./state/document
import ./state/playhead
import ./views/stage { Stage }

view Page() {
  <main>
    <div style.height="30rem"><Stage/></div>
    <input
      type="range"
      aria-label="Year"
      min={document.period.first}
      max={document.period.last}
      value={Int(playhead.year)}
      on.input={playhead.go_to(value)}
    />
  </main>
}
