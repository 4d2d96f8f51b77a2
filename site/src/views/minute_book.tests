import test_tabs { css, open_tab }

with test_tabs

test "the standing orders explain revivals, and picking the chair" {
  orders = open_tab("/").texts(css(".minute-book li"))
  expect orders[3].starts_with("A club may revive a tradition")
  expect orders[4].starts_with("You may pick who takes the chair")
}
