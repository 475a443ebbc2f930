// A scan of an old map to trace over. It isn't part of the atlas, and goes at a reload.
import widgets/toasts

pub var picture: File? = none

pub fn lay(file: File) { @picture = file }

pub fn remove() { @picture = none }

pub fn reject() {
  remove()
  toasts.show("That file isn't a picture that this browser can show.", kind: :error)
}
