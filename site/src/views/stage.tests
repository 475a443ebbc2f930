import test_tabs { BrowserTab, open_tab }
import ./steps { start_blank, track }

with test_tabs

fn press_all(tab: BrowserTab, keys: Str) {
  for key in keys.words() { tab.press(key) }
}

test "a first townland can be sketched with the keyboard" {
  tab = open_tab("/")
  start_blank(tab)
  tab.focus("Draw with the keys")
  press_all(tab, "enter shift+right shift+down shift+left enter")
  tab.type("Name", "Cloon")
  tab.press("enter")
  expect track(tab, "Cloon") == ["+"] and tab.is_focused("Draw with the keys")
}
