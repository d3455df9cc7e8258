import test_tabs { css, open_tab }

with test_tabs

test "the page opens on the sample" {
  tab = open_tab("/")
  expect tab.texts(css("#source"))
    == ["Port Aurora Transit, a made-up sample · Sep 28, 2026 to Oct 25, 2026"]
  expect tab.has_text(css("#basis"), "in 28 days")
}
