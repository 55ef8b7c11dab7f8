import test_tabs { css, open_tab }

test "a pale ball of dough sits on a dark bench" with test_tabs {
  tab = open_tab("/")
  expect tab.color_at(css("canvas"), 480.0, 400.0).g > 200
  expect tab.color_at(css("canvas"), 100.0, 100.0).g < 80
}
