// Each form, left open while another tab makes each kind of edit.
import test_tabs { role }
import ../rules/atlas { Atlas, Search, SearchId }
import ../rules/districts { District, Register, RegisterId }
import ../rules/samples { atlas_of, clip, glebe, new_parish, old_parish }
import ../rules/years { Span }
import ./steps { draw, open_on, problem, save_in, saved_in }

with test_tabs

const refused = "That has been changed or deleted, perhaps in another tab."

const baptisms = Register { title: "Baptisms", district: old_parish, years: Span(1830, 1840) }
const nora = Search { name: "Nora", townland: glebe, years: Span(1835, 1844) }

fn at_first() -> Atlas {
  var made = atlas_of([clip(old_parish, 1800, 1849)])
  made.add_register(baptisms)
  _ = made.add_search(nora)
  made
}

type Edit =
  | search
  | search_event
  | register
  | register_events
  | parish_name
  | parish_tint
  | parish_kind
  | townland
  | clip_end
  | later_clip
  | addition

fn edited(change: Edit) -> Atlas {
  var made = at_first()
  years = Span(1831, 1841)
  match change {
    :search => made.change_search(SearchId(6), Search { ..nora, years })
    :search_event => made.change_search(SearchId(6), Search { ..nora, event: :death })
    :register => made.change_register(RegisterId(5), Register { ..baptisms, years })
    :register_events =>
      made.change_register(RegisterId(5), Register { ..baptisms, events: [:death] })
    :parish_name => made.change_district(old_parish, District { name: "Bekan", tint: 0 })
    :parish_tint => made.change_district(old_parish, District { name: "District 0", tint: 7 })
    :parish_kind =>
      _ = made.change_kind(old_parish, :registration, District { name: "District 0", tint: 0 })
    :townland => made.rename_townland(glebe, "Cloon")
    :clip_end => made.assign(glebe, clip(old_parish, 1800, 1855))
    :later_clip => made.assign(glebe, clip(new_parish, 1870, none))
    :addition => made.add_register(baptisms)
  }

  made
}

test "a form is refused just if what it shows has changed, and then it changes nothing" {
  set_time_limit(300s)
  cases: List<(Text, Text, List<Edit>)> = [
    ("Edit this birth", "Save Delete", [:search, :search_event]),
    (
      "Baptisms, 1830–1840",
      "Save Delete",
      [:register, :register_events, :parish_name, :parish_kind],
    ),
    ("Edit District 0", "Save Delete", [:parish_name, :parish_tint, :parish_kind]),
    ("Edit this townland", "Save Delete", [:townland]),
    (
      "Glebe in District 0, 1800–1849",
      "Save Delete",
      [:parish_name, :parish_kind, :townland, :clip_end],
    ),
    ("Glebe in no parish, from 1850", "Save", [:townland, :clip_end, :later_clip]),
    ("Split or transfer", "Transfer", [:townland]),
  ]

  (opener, buttons, shown) = cases[each(0..cases.size)]
  tab = open_on(at_first())
  if opener.starts_with("Baptisms") { tab.click("Registers") }
  for button in buttons.words() {
    for change in Edit.all {
      save_in(tab, at_first())
      tab.click(opener)
      if buttons != "Save Delete" { tab.type(role(:field, "Parish"), "Newtown") }
      save_in(tab, edited(change))
      tab.press_in(button, "enter")
      if shown.has(change) {
        expect problem(tab) == refused and saved_in(tab) == edited(change)
        tab.press_in("Cancel", "enter")
      } else {
        expect not tab.is_visible(button)
      }
    }
  }
}

test "a new townland is refused just if its ground has been taken while it was being named" {
  set_time_limit(120s)
  tab = open_on(at_first())
  tab.click("Sketch")
  draw(tab, 300.0, 200.0, 600.0, 400.0)
  tab.pointer_up()

  // Plot 3311 is in the middle of the loop.
  (first, expected) = each((3311, refused), (10, ""))
  var other = at_first()
  _ = other.add_townland("Faha", [first, 11, 12, 13])
  save_in(tab, other)
  tab.type("Name", "Cloon")
  tab.click("Add")
  expect problem(tab) == expected
  expect (saved_in(tab) == other) == (expected == refused)
}
