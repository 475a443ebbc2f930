// The year and the kind of district that the map is showing.
import ../rules/districts { Kind }
import ../rules/layer { Layer }
import ./document

var wanted_year = 1860
pub var kind = Kind.parish

pub live year = document.period.nearest(@wanted_year)
pub live shown = Layer(document.atlas, @kind, @year)

pub fn go_to(year: Int) { @wanted_year = year }

pub fn show(kind: Kind) { @kind = kind }
