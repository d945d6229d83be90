import test_tabs { css, open_tab }

with test_tabs

test "the map shows the land" {
  tab = open_tab("/")
  tab.resize(1440, 900)
  expect tab.color_at(css("#map"), 700.0, 400.0).a == 255
}
