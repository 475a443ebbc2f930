import test_tabs { BrowserTab, css, open_tab, role }
import ./steps { add_register, answer, bridget, carry, click_middle_of, problem, save_form }

with test_tabs

test "a register that turns up closes the years of a gap that it covers" {
  tab = open_tab("/")
  add_register(tab, "The curate's notebook", "Glenavarra", "1855", "1860")
  expect answer(tab)
    == [bridget[0], "The curate's notebook: 1860", bridget[1], bridget[2], "Gap: 1861"]
  expect tab.texts(css(".register"))[8] == "The curate's notebook births Glenavarra 1855–1860"
}

test "a register of another parish changes nothing" {
  tab = open_tab("/")
  add_register(tab, "Kilcolm strays", "Kilcolm", "1855", "1870")
  expect answer(tab) == bridget
}

test "a register needs a district" {
  tab = open_tab("/")
  add_register(tab, "Strays", "", "1855", "1870")
  expect problem(tab) == "Enter the parish's name."
}

test "a register can be trimmed, moved to another district and deleted" {
  set_time_limit(120s)
  tab = open_tab("/")
  tab.click(role(:tab, "Registers"))
  carry(tab, "Last year of Kilbrannan baptisms, vol. 2", 1859)
  tab.pointer_up()
  expect answer(tab).first() == "Kilbrannan baptisms, vol. 2: 1857–1858"
  expect answer(tab).last() == "Gap: 1859–1861"

  save_form(tab, "Templemoyle baptisms, 1825–1919", [
    ("Kept by", "A registration district"),
    (role(:field, "Registration district"), "Ballinroe"),
  ])
  expect answer(tab).has("Templemoyle baptisms: 1864–1866")

  tab.click("Glenavarra baptisms, 1862–1919")
  tab.click("Delete")
  expect answer(tab).last() == "Gap: 1859–1863"
}

test "two tabs that add, change and delete registers at once keep each other's" {
  (tab, other) = (open_tab("/"), open_tab("/"))
  tab.click(role(:tab, "Registers"))
  tab.click("Glenavarra baptisms, 1862–1919")
  tab.type("First year", "1863")
  add_register(other, "Strays", "Glenavarra", "1860", "1860")
  other.click("Ballinroe civil births, 1864–1919")
  tab.click("Save")
  add_register(tab, "Strays", "Glenavarra", "1860", "1860")
  other.click("Delete")
  for each_tab in [tab, other] {
    expect answer(each_tab) == [
      bridget[0],
      "Strays: 1860",
      "Strays: 1860",
      "Glenavarra baptisms: 1863–1866",
      "Gap: 1861–1862",
    ]
  }
}

test "a form that was left open doesn't put back years that another tab has corrected" {
  (tab, other) = (open_tab("/"), open_tab("/"))
  for each_tab in [tab, other] {
    each_tab.click(role(:tab, "Registers"))
    each_tab.click("Glenavarra baptisms, 1862–1919")
  }

  other.type("First year", "1860")
  other.click("Save")
  tab.type("Where to find it", "At the library")
  tab.click("Save")
  expect answer(other) == [bridget[0], "Glenavarra baptisms: 1860–1866", bridget[2]]
  expect problem(tab) == "That has been changed or deleted, perhaps in another tab."
  expect tab.value("Where to find it") == "At the library"
}

test "a register of one year can be clicked, though its handles cover it" {
  tab = open_tab("/")
  tab.click(role(:tab, "Registers"))
  save_form(tab, "Kilbrannan baptisms, vol. 1, 1812–1846", [("Last year", "1812")])
  click_middle_of(tab, "Kilbrannan baptisms, vol. 1, 1812")
  expect tab.texts(css("dialog h2")) == ["Edit a register"]
  tab.click("Cancel")
  tab.tap("Last year of Kilbrannan baptisms, vol. 1")
  expect tab.value("Last year") == "1812"
}

fn ticked(tab: BrowserTab) -> List<Text> {
  ["Births", "Marriages", "Deaths"].filter(label => tab.is_checked(label)).map(label => "{label}")
}

test "a register starts with no event ticked, and isn't saved until it has one" {
  tab = open_tab("/")
  add_register(tab, "Strays", "Newtown", "1855", "1870", ticks: "")
  expect ticked(tab).is_empty() and tab.has_text(css("dialog"), "enter it once for each")
  expect problem(tab) == "Tick what the register records: births, marriages or deaths."
  expect tab.is_disabled("Undo")
  tab.click("Deaths")
  tab.click("Save")
  expect tab.count(css("dialog")) == 0 and tab.is_enabled("Undo")
}

test "the timeline and the form show what a register records, after a reload too" {
  (ticks, shown) = each(
    ("Births", "births"),
    ("Marriages", "marriages"),
    ("Deaths", "deaths"),
    ("Births Deaths", "births and deaths"),
    ("Births Marriages Deaths", "births, marriages and deaths"),
  )
  tab = open_tab("/")
  add_register(tab, "Strays", "Kilcolm", "1855", "1855", ticks: ticks)
  tab.reload()
  tab.click(role(:tab, "Registers"))
  expect tab.texts(css(".register .heading")).has("Strays {shown}")
  tab.press_in("Strays, 1855", "enter")
  expect ticked(tab).join(" ") == ticks
}

test "in a short window, the reason that the form was refused is in sight" {
  tab = open_tab("/")
  tab.resize(1100, 600)
  tab.click("Add a register")
  tab.press_in("Title", "enter")
  (dialog, reason) = (tab.bounding_box(css("dialog")), tab.bounding_box(css("dialog [role=alert]")))
  expect reason.y + reason.height <= dialog.y + dialog.height
}
