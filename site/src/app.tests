import test_tabs { open_tab, role }

test "the page shows the hillside" with test_tabs {
  expect open_tab("/").is_visible(role(:img, "The hillside"))
}
