import ./helpers { different, review_of, same, seen }

test "cats are listed in the order that they were first seen" {
  sightings = [seen("b/y"), seen("a/x"), seen("/"), seen("b/y"), seen("a/z"), seen("/")]
  catalog = Catalog.of(review_of(sightings, [same(4, 1), different(2, 0), same(5, 3)]))
  expect catalog.cats == [[0, 3, 5], [1, 4]]
  expect catalog.unassigned == [2]
  expect catalog.cat_of(4) == 1 and catalog.cat_of(2) is none
}

test "a survey with no sightings has no cats" {
  catalog = Catalog.of(review_of([]))
  expect catalog.cats.is_empty() and catalog.unassigned.is_empty()
}
