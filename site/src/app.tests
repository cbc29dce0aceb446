import test_tabs { css, open_tab, wait }

with test_tabs

test "no green is shown until the builder has played the set through" {
  tab = open_tab("/")
  expect tab.is_visible("The builder is playing these greens through…")
  expect tab.count(css(".green")) == 0
  wait(100ms)
  expect tab.texts(css(".green strong")) == ["Marge", "Dex", "Ola", "Juno", "Rory"]
  expect tab.count(css(".ball")) == 5
}
