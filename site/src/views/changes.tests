import test_tabs { BrowserTab, becomes_true, css, open_tab, role, wait }
import ./steps { save_form }

with test_tabs

fn year(tab: BrowserTab) -> Text { tab.texts(css("h2.year"))[0] }

test "playing waits at each change, stops at the end, and starts over from there" {
  tab = open_tab("/")
  tab.type("Year", "1899")
  tab.click("Play")
  wait(1s)
  expect year(tab) == "1902"
  expect tab.texts(css(".caption")) == ["Kilbrannan parish is merged into Kilcolm."]
  expect becomes_true(5s, () => tab.is_visible("Play"))
  expect year(tab) == "1919" and tab.count(css(".caption")) == 0
  tab.click("Play")
  wait(600ms)
  expect year(tab) == "1805"
}

test "scrubbing or opening a form stops the playing" {
  tab = open_tab("/")
  tab.click("Play")
  tab.type("Year", "1830")
  wait(1s)
  expect year(tab) == "1830"
  tab.click("Play")
  tab.click("Split or transfer")
  wait(1s)
  tab.click("Cancel")
  expect year(tab) == "1830"
}

test "the skip buttons visit the changes of the kind that's shown" {
  tab = open_tab("/")
  tab.click("Next change")
  expect year(tab) == "1878"
  tab.click("Show registration district boundaries")
  tab.click("Previous change")
  expect year(tab) == "1872"
  tab.click("Previous change")
  expect year(tab) == "1864" and tab.is_disabled("Previous change")
}

test "the list of changes follows the clips, and leads to the map" {
  tab = open_tab("/")
  tab.click(role(:tab, "Splits and transfers"))
  save_form(tab, "Glebe in Killasheen, from 1821", [("First year", "1815")])
  expect tab.texts(css(".changes li"))[0]
    == "1815 Glebe is transferred from Kilbrannan to Killasheen parish."
  tab.click(css(".changes button", showing: "1872"))
  expect tab.name_of(css("#sheet")) == "Registration districts in 1872"
}
