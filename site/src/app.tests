import test_tabs { css, open_tab }

with test_tabs

test "an address that leads nowhere says so" {
  expect open_tab("/nowhere").texts(css("h1")) == ["There's no such page"]
  expect open_tab("/sheet/gone").texts(css("h1")) == ["There's no such assessment"]
}
