import json
import test_tabs { BrowserTab, css, open_tab }
import ../helpers { casebook_of, seen }

with test_tabs

// There's one camera more than the map can name, and each has seen a cat of its own. Just the first
// two cats are in question.
fn with_many_cameras() -> BrowserTab {
  sightings =
    List.filled_by(most_names + 1, i => seen("a{i}/b{max(i, 1)}", east: i * 100, minute: i * 60))
  tab = open_tab("/")
  tab.store(:unsent, "casebook", json.encode(casebook_of(sightings)))
  tab
}

test "the keyboard can find out where a camera is, when there are too many to name" {
  tab = with_many_cameras()
  tab.click("Catalog")
  tab.focus("Rename a7 / b7")
  expect tab.texts(css(".camera text")) == ["700,0"]
}

test "each range that's picked out or in question has its cameras named, and no others are" {
  tab = with_many_cameras()
  expect tab.texts(css(".camera text")) == ["0,0", "100,0"]
  tab.click("Catalog")
  for i in 0..=most_names {
    tab.focus("Rename a{i} / b{max(i, 1)}")
    expect tab.texts(css(".camera text")) == ["{i * 100},0"]
  }
}

test "a map with few cameras names them all" {
  expect open_tab("/").count(css(".camera text")) == 13
}
