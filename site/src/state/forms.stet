// Which form is open, and how an edit that's refused is reported.
import widgets/toasts
import ../rules/atlas { Atlas, SearchId }
import ../rules/districts { DistrictId, Kind, RegisterId }
import ../rules/history { Stay }
import ../rules/land { TownlandId }
import ../rules/mesh { PlotIndex, Point }
import ../rules/refusal { Refusal }
import ./document
import ./playhead

pub type SearchPurpose =
  | new_person
  // Adds a search, which starts with this one's name and townland.
  | another_event(SearchId)
  | change(SearchId)

// The dialogs that can be open over the page, one at a time.
pub type Form =
  | search(SearchPurpose)
  | clip(TownlandId, Kind, Stay)
  | new_register
  | register(RegisterId)
  | transfer
  | district(DistrictId)
  | new_townland(plots: List<PlotIndex>, stroke: List<Point>)
  | townland(TownlandId)
  | help

// Whether what the form was filled in from is still so. If not, saving it would undo another edit.
fn Form.is_up_to_date(self, was: Atlas, now: Atlas) -> Bool {
  match self {
    :search(:change(id)) => now.searches.get(id) == was.searches.get(id)
    :search(:another_event(id)) => now.searches.get(id)?.name == was.searches.get(id)?.name
      and now.searches.get(id)?.townland == was.searches.get(id)?.townland
    :register(id) => now.registers.get(id) == was.registers.get(id)
      and keeps_name(was.registers.get(id)?.district, was, now)
    :clip(id, kind, stay) => now.townlands.get(id) is some(townland)
      and townland.name == was.townlands.get(id)?.name
      and townland.history.stay_from(kind, stay.years.first) == stay
      and keeps_name(stay.district, was, now)
    :district(id) => now.districts.get(id) == was.districts.get(id)
    :townland(id) => now.townlands.get(id)?.name == was.townlands.get(id)?.name
    :new_townland(plots, _) => plots.all(plot => now.land.owners[plot] == was.land.owners[plot])
    // A transfer's townlands are chosen in its form, which checks them itself.
    :search(:new_person) | :new_register | :transfer | :help => true
  }
}

// A form finds its district by name, so an old name would found a new one.
fn keeps_name(district: DistrictId?, was: Atlas, now: Atlas) -> Bool {
  id = district else return true
  now.districts.get(id)?.name == was.districts.get(id)?.name
}

pub var current: Form? = none
pub var problem: Text? = none
var opened_on = Atlas()

pub fn open(form: Form) {
  playhead.pause()
  @current = form
  @problem = none
  @opened_on = document.saved
}

pub fn close() { @current = none }

// Makes the form's change and closes it, or leaves it open to say why not.
pub fn submit(make_change: fn(edit Atlas) fails Refusal) {
  document.change(it => {
    if @current is some(form) and not form.is_up_to_date(@opened_on, it) { fail Refusal.gone }
    make_change(edit it)
  }) catch refusal {
    @problem = refusal.message()
    return
  }

  close()
}

// For an edit that has no form.
pub fn attempt(make_change: fn(edit Atlas) fails Refusal) {
  document.change(it => make_change(edit it)) catch refusal { warn(refusal) }
}

// A drag's edit is only shown until the handle is dropped.
pub fn drag(is_dropped: Bool, make_change: fn(edit Atlas) fails Refusal) {
  if is_dropped { return attempt(it => make_change(edit it)) }
  document.preview(it => make_change(edit it)) catch refusal { warn(refusal) }
}

pub fn warn(refusal: Refusal) { toasts.show(refusal.message(), kind: :warning) }
