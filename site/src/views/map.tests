import json
import test_tabs { BrowserTab, css, open_tab }
import ../helpers { casebook_of, seen }

with test_tabs

// There's one camera more than the map can name, and each has seen a cat of its own. Just the first
// two cats are in question.
fn with_many_cameras() -> BrowserTab {
  sightings =
    List.filled_by(most_names + 1, i => seen("a{i}/b{max(i, 1)}", east: i * 100, minute: i * 60))
  tab = open_tab("/")
  tab.store(:local, "casebook", json.encode(casebook_of(sightings)))
  tab
}

test "the keyboard can find out where a camera is, when there are too many to name" {
  tab = with_many_cameras()
  tab.click("Catalog")
  tab.focus("Rename a7 / b7")
  expect tab.texts(css(".camera text")) == ["700,0"]
}
