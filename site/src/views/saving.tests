// What becomes of someone's work when the browser can't save it.
import test_tabs { BrowserTab, css, open_tab, role }
import ./steps { answer, downloaded, fill }

with test_tabs

const overtaken = "Your changes aren't saved, because another tab has changed the atlas."
  + " Download this one to keep them, or reload to see the other tab's."

fn warnings(tab: BrowserTab) -> List<Text> { tab.texts(css("header [role=alert]")) }

fn people(tab: BrowserTab) -> List<Text> { tab.texts(css(".person option")) }

fn edit_birth(tab: BrowserTab, field: Str, text: Str) {
  tab.click("Edit this birth")
  tab.type(field, text)
  tab.click("Save")
}

fn fail_to_save_biddy(tab: BrowserTab) {
  tab.set_storage_full(true)
  edit_birth(tab, "Name", "Biddy Moran")
  tab.set_storage_full(false)
}

fn expect_biddy_in_1867(tab: BrowserTab) {
  expect people(tab)[0] == "Biddy Moran"
  expect tab.texts(css(".question b")) == ["Derrylea", "1857–1867"]
}

test "a tab that failed to save keeps its changes, and leaves another tab's alone" {
  set_time_limit(120s)
  tab = open_tab("/")
  fail_to_save_biddy(tab)
  other = open_tab("/")
  other.click("Add a register")
  fill(other, [
    ("Title", "Glenavarra loose leaves"), (role(:field, "Parish"), "Glenavarra"),
    ("First year", "1860"), ("Last year", "1861"),
  ])
  other.click("Save")
  edit_birth(tab, "Latest year", "1867")

  with_leaves: List<Text> = [
    "Kilbrannan baptisms, vol. 2: 1857–1859",
    "Glenavarra loose leaves: 1860–1861",
    "Glenavarra baptisms: 1862–1866",
    "Ballinroe civil births: 1864–1866",
  ]
  expect answer(other) == with_leaves
  expect_biddy_in_1867(tab)
  expect warnings(tab) == [overtaken] and downloaded(tab).contains("Biddy Moran")
  tab.reload()
  expect answer(tab) == with_leaves and warnings(tab).is_empty()
}

test "if no other tab has saved, the next edit saves both changes" {
  tab = open_tab("/")
  fail_to_save_biddy(tab)
  edit_birth(tab, "Latest year", "1867")
  expect warnings(tab).is_empty()
  tab.reload()
  expect_biddy_in_1867(tab)
}
