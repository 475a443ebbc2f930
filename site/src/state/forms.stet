// Which form is open, and how an edit that's refused is reported.
import widgets/toasts
import ../rules/atlas { Atlas, BirthId }
import ../rules/districts { DistrictId, Kind, RegisterId }
import ../rules/history { Stay }
import ../rules/land { TownlandId }
import ../rules/mesh { PlotIndex, Point }
import ../rules/refusal { Refusal }
import ./document
import ./playhead

// A form that holds no id adds something new.
pub type Form =
  | birth(BirthId?)
  | clip(TownlandId, Kind, Stay)
  | register(RegisterId?)
  | transfer
  | district(DistrictId)
  | new_townland(plots: List<PlotIndex>, stroke: List<Point>)
  | townland(TownlandId)
  | help

pub var current: Form? = none
pub var problem: Text? = none

pub fn open(form: Form) {
  playhead.pause()
  @current = form
  @problem = none
}

pub fn close() { @current = none }

// Makes the form's change and closes it, or leaves it open to say why not.
pub fn submit(make_change: fn(edit Atlas) fails Refusal) {
  document.change(it => make_change(edit it)) catch refusal {
    @problem = refusal.message()
    return
  }

  close()
}

// For an edit that has no form.
pub fn attempt(make_change: fn(edit Atlas) fails Refusal) {
  document.change(it => make_change(edit it)) catch refusal { warn(refusal) }
}

// A drag's edit is only shown until the handle is dropped.
pub fn drag(is_dropped: Bool, make_change: fn(edit Atlas) fails Refusal) {
  if is_dropped { return attempt(it => make_change(edit it)) }
  document.preview(it => make_change(edit it)) catch refusal { warn(refusal) }
}

pub fn warn(refusal: Refusal) { toasts.show(refusal.message(), kind: :warning) }
