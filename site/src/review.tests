import ./helpers { casebook_of, different, review_of, same, seen }

test "only what both volunteers joined begins joined" {
  review = review_of([seen("a/x"), seen("a/y"), seen("a/x"), seen("b/x"), seen("a/"), seen("a/")])
  expect review.grouping.labels == [0, 1, 0, 3, 4, 5]
}

test "both ends of an impossible journey are taken out of a group that the volunteers agreed on" {
  review = review_of([
    seen("a/x"),
    seen("a/x", east: 3000, minute: 10),
    seen("a/x", minute: 500),
    seen("a/x", minute: 900),
  ])
  expect review.grouping.labels == [0, 1, 2, 2]
}

test "a doubted sighting is on its own, and the rest of its group stays together" {
  var casebook = casebook_of([seen("a/x"), seen("a/x"), seen("a/x")])
  casebook.set_standing(0, :doubted)
  expect Review.of(casebook).grouping.labels == [0, 1, 1]
}

test "an unassigned sighting leaves its cat, and doesn't take it along when it joins another" {
  var casebook = casebook_of([seen("a/x"), seen("a/x"), seen("b/y")], [different(0, 2)])
  casebook.set_standing(1, :unassigned)
  expect Review.of(casebook).grouping.labels == [0, 1, 2]
  casebook.answer(same(1, 2))
  expect Review.of(casebook).grouping.labels == [0, 1, 1]
}

test "a chain can run through the volunteers' agreements as well as answers" {
  sightings = [seen("a/x"), seen("a/y"), seen("a/y"), seen("a/z")]
  expect review_of(sightings, [different(0, 3), same(0, 1), same(3, 2)]) fails Conflict {
    apart: Link { from: 0, to: 3, reason: :answer(0) },
    chain: [
      Link { from: 0, to: 1, reason: :answer(1) },
      Link { from: 1, to: 2, reason: :both_volunteers },
      Link { from: 2, to: 3, reason: :answer(2) },
    ],
  }
}

test "a join is refused if it would make a journey too fast for other sightings of those cats" {
  sightings = [seen("a/x"), seen("a/y", east: 3000, minute: 10), seen("a/y", minute: 900)]
  expect review_of(sightings, [same(0, 2)]) fails Conflict {
    apart: Link { from: 0, to: 1, reason: :too_fast },
    ..,
  }
}

type Nicknames = Int where 0 <= it <= 2

test "the volunteers alone never make a contradiction" (rows: List<(Nicknames, u8, u8)>) {
  sightings = rows.map(((name, place, minute)) => {
    seen(["a/x", "a/y", "a/"][name], east: Int(place) * 50, minute: minute)
  })

  expect review_of(sightings).casebook.answers.is_empty()
}
