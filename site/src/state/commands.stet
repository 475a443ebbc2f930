// The keyboard's shortcuts. One list runs them and fills the help, so the two agree.
import widgets/shortcuts
import ./document
import ./forms
import ./pen
import ./playhead

pub table Action | label: Str                           | keys: Str {
  play           | "Play or pause"                      | "p"
  year_before    | "The year before"                    | ","
  year_after     | "The year after"                     | "."
  other_kind     | "Parishes or registration districts" | "b"
  sketch         | "Sketch a townland"                  | "s"
  put_down       | "Put the pen down"                   | "escape"
  undo           | "Undo"                               | "mod+z"
  redo           | "Redo"                               | "mod+shift+z"
  help           | "Help"                               | "?"
}

pub live all = Action.all.map(id => shortcuts.Command { id, label: id.label, keys: id.keys })

var listener = shortcuts.Listener()

pub fn press(key: KeyEvent) {
  match @listener.press(key, @all) else return {
    :play => playhead.play_or_pause()
    :year_before => playhead.go_to(playhead.year - 1)
    :year_after => playhead.go_to(playhead.year + 1)
    :other_kind => playhead.show(if playhead.kind == :parish { :registration } else { :parish })
    :sketch => pen.take_up(:sketch)
    :put_down => pen.take_up(:select)
    :undo => document.step_back()
    :redo => document.step_forward()
    :help => forms.open(:help)
  }
}
