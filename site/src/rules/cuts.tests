import ./history { Clip }
import ./samples { SmallClip, clip, history_of, new_parish, old_parish }

fn moved(history: History, cut: Cut, to: Int) -> History {
  var changed = copy history
  stay = cut.handover(to) else return changed
  if stay.district is some(district) {
    changed.assign(Clip { district, years: stay.years })
  } else {
    changed.clear(:parish, stay.years)
  }

  changed
}

test "a shared cut moves both clips, and a free one trims its own" {
  history = history_of([clip(old_parish, 1800, 1849), clip(new_parish, 1850, 1879)])
  [start, shared, end] = cuts(history, :parish, Span(1800, 1899)) else panic("there are three")
  expect moved(history, shared, 1845).track(:parish)
    == [clip(old_parish, 1800, 1844), clip(new_parish, 1845, 1879)]
  expect moved(history, start, 1810).track(:parish)[0] == clip(old_parish, 1810, 1849)
  expect moved(history, end, 2500).track(:parish)[1] == clip(new_parish, 1850, 1899)
}

test "dragging gives an end to a clip that has none, and leaves nothing beyond the timeline" {
  history = history_of([clip(old_parish, 1800, 1849), clip(new_parish, 1850, none)])
  [_, shared, end] = cuts(history, :parish, Span(1800, 1899)) else panic("there are three")
  expect moved(history, end, 1870).track(:parish)[1..] == [clip(new_parish, 1850, 1869)]
  expect moved(history, end, 2500) == history
  expect moved(history, shared, 1845).track(:parish)[1..] == [clip(new_parish, 1845, none)]
  expect moved(history, shared, 2500).track(:parish)[1..] == [clip(new_parish, 1899, none)]
}

test "no drag takes a townland out of a district altogether" (clips: List<SmallClip>, to: Int) {
  history = history_of(clips.map(small => small.clip()))
  for cut in cuts(history, :parish, Span(1850, 1861)) {
    for target in [to, cut.least, cut.most] {
      changed = moved(history, cut, target)
      expect history.clips.all(
        was => changed.clips.any(it => it.district == was.district and it.years.overlaps(was.years))
      )
    }
  }
}
