import test_tabs { css, open_tab }

with test_tabs

test "the standing orders explain revivals" {
  expect open_tab("/").texts(css(".minute-book li"))[3].starts_with("A club may revive a tradition")
}
