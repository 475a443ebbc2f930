// The scale of years, which is also the slider that scrubs through them.
import icons { Icon }
import ../state/document
import ../state/playhead
import ./bar { offset }
import ./track { Track }

const most_labels = 12

pub view Ruler() {
  live period = document.period
  live years_between_labels = 10 * @period.size().ceil_div(10 * most_labels)

  fn middle_of(year: Int) -> F64 { (offset(year, @period) + offset(year + 1, @period)) / 2.0 }

  <Track class="ruler">
    view heading() { <Transport/> }
    <div class="ticks" aria-hidden="true">
      for year in @period.first..=@period.last by 10 {
        <span style.left="{offset(year, @period)}%">
          is_under_playhead = year - 3 <= playhead.year < year + @years_between_labels * 3 / 4
          if (year - @period.first) % @years_between_labels == 0 and not is_under_playhead {
            {year}
          }
        </span>
      }
      for i, change in playhead.changes key i {
        <i style.left="{middle_of(change.move.year)}%"></i>
      }
      <b style.left="{middle_of(playhead.year)}%">{playhead.year}</b>
    </div>
    <input
      type="range"
      aria-label="Year"
      min={@period.first}
      max={@period.last}
      value={Int(playhead.year)}
      on.input={playhead.go_to(value)}
    />
  </Track>
}

view Transport() {
  <Skip label="Previous change" icon={icons.skip_back} to={playhead.previous_change}/>
  <button
    class="primary small play"
    aria-label={if playhead.is_playing { "Pause" } else { "Play" }}
    on.click={playhead.play_or_pause()}
  >
    if playhead.is_playing {
      <Icon name={icons.pause}/><span class="wide-only">"Pause"</span>
    } else {
      <Icon name={icons.play}/><span class="wide-only">"Play"</span>
    }
  </button>
  <Skip label="Next change" icon={icons.skip_forward} to={playhead.next_change}/>
}

view Skip(label: Str, icon: icons.Drawing, to: Int?) {
  <button
    class="ghost icon small"
    aria-label={label}
    data-tip={label}
    disabled={to is none}
    on.click={playhead.go_to(to else return)}
  >
    <Icon name={icon}/>
  </button>
}
