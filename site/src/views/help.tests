import test_tabs { css, open_tab }

with test_tabs

test "“How it works” explains lookalikes and lineups, from its top on a phone" {
  tab = open_tab("/")
  tab.resize(360, 740)
  tab.click("How it works")
  for words in ["A stray is", "“To check”", "A lineup shows", "saves every mark or none"] {
    expect tab.has_text(css(".help"), words)
  }

  expect tab.bounding_box(css(".help h2")).y > 0.0
}

test "“How it works” explains corrections" {
  tab = open_tab("/")
  tab.click("How it works")
  expect tab.has_text(
    css(".help"),
    "Behind makes all its sightings later, and ahead makes them earlier.",
  )
}
