import test_tabs { css, open_tab }
import ../steps { on_a_sheet, strays }

with test_tabs

test "“Up next” lists six questions, and says how many more there are" {
  tab = open_tab("/")
  expect tab.count(css(".up-next li")) == 6 and tab.is_visible("And 6 more")
  expect not tab.is_visible("This is the last one.")
}

test "“Up next” says when the question is the last one" {
  tab = on_a_sheet(strays)
  expect tab.count(css(".up-next li")) == 0 and tab.is_visible("This is the last one.")
}
