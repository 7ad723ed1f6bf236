import ./helpers { different, review_of, same, seen }

test "the third side of a triangle follows from the other two, unless both are different" {
  triangle = [seen("a/x"), seen("a/y"), seen("a/z")]
  expect implied_answers(review_of(triangle, [same(0, 1), same(2, 1)])) == [same(0, 2)]
  expect implied_answers(review_of(triangle, [same(0, 1), different(1, 2)])) == [different(0, 2)]
  expect implied_answers(review_of(triangle, [different(0, 1), different(1, 2)])).is_empty()
}

test "an answer about other sightings of the same two groups isn't a consequence" {
  expect implied_answers(review_of([seen("a/x"), seen("a/y"), seen("a/y")], [same(0, 2)]))
    .is_empty()
}

// There are 90,000 open questions, and as many rejected journeys.
test "what follows from an answer is found in good time, however many journeys are rejected" {
  sightings = List.filled_by(600, i => seen("a/", east: i % 2 * 5000))
  expect implied_answers(review_of(sightings, [same(0, 2), same(2, 4)])) == [same(0, 4)]
}
