import test_tabs { BrowserTab, css, open_tab, wait }
import ../helpers { casebook_of, seen }
import ../steps { store_casebook }

with test_tabs

// There's one camera more than the map can name, and each has seen a cat of its own. Just the first
// two cats are in question.
fn with_many_cameras() -> BrowserTab {
  sightings =
    List.filled_by(most_names + 1, i => seen("a{i}/b{max(i, 1)}", east: i * 100, minute: i * 60))
  tab = open_tab("/")
  store_casebook(tab, casebook_of(sightings))
  tab
}

test "the keyboard can find out where a camera is, when there are too many to name" {
  tab = with_many_cameras()
  tab.click("Catalog")
  tab.focus("Rename a7 / b7")
  expect tab.texts(css(".camera text")) == ["700,0"]
}

test "each range that's picked out or in question has its cameras named, and no others are" {
  tab = with_many_cameras()
  expect tab.texts(css(".camera text")) == ["0,0", "100,0"]
  tab.click("Catalog")
  for i in 0..=most_names {
    tab.focus("Rename a{i} / b{max(i, 1)}")
    expect tab.texts(css(".camera text")) == ["{i * 100},0"]
  }
}

test "a map with few cameras names them all" {
  expect open_tab("/").count(css(".camera text")) == 13
}

test "the cat with the focus stays picked out as the cards scroll under a resting mouse" {
  tab = with_many_cameras()
  tab.click("Catalog")
  first = css(".cat:first-child")
  expect tab.bounding_box(first).y > 0.0
  for i in 0..=most_names {
    tab.focus("Rename a{i} / b{max(i, 1)}")
    wait(1s)
    expect tab.texts(css(".camera text")) == ["{i * 100},0"]
  }

  // The page has scrolled, and moving the mouse takes over again.
  expect tab.bounding_box(first).y < 0.0
  tab.hover(first)
  expect tab.texts(css(".camera text")) == ["0,0"]
}
