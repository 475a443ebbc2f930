import ./history { Clip }
import ./samples { SmallClip, atlas_of, clip, glebe, new_parish, old_parish }

fn moved(atlas: Atlas, cut: Cut, to: Int) -> History {
  var changed = copy atlas
  drag(edit changed, glebe, cut, to)
  changed.townland(glebe).history
}

fn parish_cuts(atlas: Atlas, period: Span) -> List<Cut> {
  cuts(atlas.townland(glebe).history, :parish, period)
}

test "a shared cut moves both clips, and a free one trims its own" {
  atlas = atlas_of([clip(old_parish, 1800, 1849), clip(new_parish, 1850, 1879)])
  [start, shared, end] = parish_cuts(atlas, Span(1800, 1899)) else panic("there are three")
  expect moved(atlas, shared, 1845).track(:parish)
    == [clip(old_parish, 1800, 1844), clip(new_parish, 1845, 1879)]
  expect moved(atlas, start, 1810).track(:parish)[0] == clip(old_parish, 1810, 1849)
  expect moved(atlas, end, 2500).track(:parish)[1] == clip(new_parish, 1850, 1899)
}

test "dragging gives an end to a clip that has none, and leaves nothing beyond the timeline" {
  atlas = atlas_of([clip(old_parish, 1800, 1849), clip(new_parish, 1850, none)])
  [_, shared, end] = parish_cuts(atlas, Span(1800, 1899)) else panic("there are three")
  expect moved(atlas, end, 1870).track(:parish)[1..] == [clip(new_parish, 1850, 1869)]
  expect moved(atlas, end, 2500) == atlas.townland(glebe).history
  expect moved(atlas, shared, 1845).track(:parish)[1..] == [clip(new_parish, 1845, none)]
  expect moved(atlas, shared, 2500).track(:parish)[1..] == [clip(new_parish, 1899, none)]
}

test "a drag can close a hole, and reach the first and last years that there are" {
  atlas = atlas_of([clip(old_parish, 1800, 1849), clip(new_parish, 1860, 1879)])
  [start, leaves, enters, end] = parish_cuts(atlas, Span(1500, 2099)) else panic("there are four")
  expect moved(atlas, leaves, 1870).track(:parish)
    == [clip(old_parish, 1800, 1859), clip(new_parish, 1860, 1879)]
  expect moved(atlas, enters, 1840).track(:parish)
    == [clip(old_parish, 1800, 1849), clip(new_parish, 1850, 1879)]
  expect moved(atlas, start, 0).track(:parish)[0] == clip(old_parish, 1500, 1849)
  expect moved(atlas, end, 9999).track(:parish)[1] == clip(new_parish, 1860, 2099)
}

test "a cut that another edit has overtaken isn't dragged" {
  var atlas = atlas_of([clip(old_parish, 1800, 1849)])
  [_, end] = parish_cuts(atlas, Span(1800, 1899)) else panic("there are two")
  atlas.assign(glebe, clip(new_parish, 1860, 1865))
  expect moved(atlas, end, 1870) fails :gone
}

test "no drag takes a townland out of a district altogether" (clips: List<SmallClip>, to: Int) {
  atlas = atlas_of(clips.map(small => small.clip()))
  for cut in parish_cuts(atlas, Span(1850, 1861)) {
    for target in [to, cut.least, cut.most] {
      changed = moved(atlas, cut, target)
      expect atlas.townland(glebe).history.clips.all(
        was => changed.clips.any(it => it.district == was.district and it.years.overlaps(was.years))
      )
    }
  }
}
