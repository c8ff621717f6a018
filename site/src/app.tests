import test_tabs { css, open_tab, wait }

with test_tabs

test "a first visit grows a pair of antlers" {
  tab = open_tab("/")
  wait(1s)
  expect tab.is_visible("Season 1") and tab.count(css(".antler")) == 2
}

test "a reload brings back the same antlers" {
  tab = open_tab("/")
  wait(1s)
  shape = tab.attribute(css(".fixed .old-tines .bone"), "d")
  tab.reload()
  wait(1s)
  expect shape is not none and tab.attribute(css(".fixed .old-tines .bone"), "d") == shape
}
