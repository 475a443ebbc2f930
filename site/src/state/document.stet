// The atlas that's open.
import ../rules/example
import ../rules/outlines

pub var atlas = example.atlas()

pub live period = @atlas.period()

// Tracing is the slow part of drawing, so it follows the land alone and not the whole atlas.
live land = @atlas.land
pub live map = outlines.trace(@land)
