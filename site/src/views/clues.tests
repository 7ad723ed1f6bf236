import test_tabs { css, open_tab }

with test_tabs

test "the markings are counted over every sighting of each cat" {
  tab = open_tab("/")
  expect tab.texts(css(".marking"))
    == ["tabby", "white socks", "white bib", "ringed tail", "notched ear"]
  expect tab.texts(css(".share.left")) == ["4 of 4", "4 of 4", "2 of 4", "0 of 4", "0 of 4"]
  expect tab.texts(css(".share.right")) == ["3 of 3", "0 of 3", "0 of 3", "2 of 3", "1 of 3"]
  bib = tab.attribute(css(".markings li:nth-child(3) .left .track span"), "style") else ""
  expect bib.contains("width: 50%")
}

// The cameras cover 5,760 m from west to east, so the map has a unit for every 10 m, and its middle
// is at 1423500 east, 4917435 north.
test "each cat's range goes around its own cameras" {
  tab = open_tab("/")

  // Flax Gully, Lagoon and Old Quarry
  expect tab.attribute(css(".range.left .edge"), "d") == "M193 375L366 346L261 277Z"

  // Rātā Saddle, Dune Track and Penguin Beach
  expect tab.attribute(css(".range.right .edge"), "d") == "M469 241L474 386L572 307Z"
  expect tab.texts(css(".scale text")) == ["1.0 km"]
  expect tab.attribute(css(".scale path"), "d") == "M0 -6V0H100V-6"
}

// Flax Gully at 03:14 and Rātā Saddle at 22:19 are 3,068 m apart.
test "the fastest trip between the two is given" {
  tab = open_tab("/")
  expect tab.has_text(css(".journey"), "S45 to S46: 3.1 km in 19 hours, or 0.2 km/h.")
}
