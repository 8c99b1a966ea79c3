import test_tabs { css, open_tab }

with test_tabs

test "the title page shows a whole rainbow" {
  tab = open_tab("/")
  expect tab.texts(css("h1")) == ["While the Foreman’s Away"]
  expect tab.count(css(".before-supper .band")) == 7 and tab.count(css(".after-supper .band")) == 7
}
