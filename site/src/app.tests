import test_tabs { css, open_tab }

with test_tabs

test "the page fits a phone, a tablet and a laptop" {
  set_time_limit(120s)
  tab = open_tab("/")
  for (width, height) in [(390, 800), (820, 1100), (1100, 650)] {
    tab.resize(width, height)
    expect not tab.overflows_horizontally(css("html, .scroller, .rail, [role=tablist]"))
  }
}

test "clicking about at random breaks nothing" {
  set_time_limit(180s)
  open_tab("/").run_random_steps(80)
}
