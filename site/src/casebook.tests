import json
import ./helpers { answered, casebook_of, different, same, seen }

test "a sighting that neither volunteer named is unassigned until it's matched" {
  var casebook = casebook_of([seen("a/"), seen("/"), seen("/x")])
  expect [0, 1, 2].map(i => casebook.is_assigned(i)) == [true, false, true]
  casebook.answer(different(0, 1))
  expect not casebook.is_assigned(1)
  casebook.answer(same(1, 2))
  expect casebook.is_assigned(1)
  casebook.take_back(same(1, 2))
  expect not casebook.is_assigned(1)
}

test "a pair has one answer, whichever way round it's given" {
  var casebook = casebook_of([seen("a/x"), seen("a/y"), seen("a/z")], [same(0, 1), same(1, 2)])
  casebook.answer(same(1, 0))
  expect casebook.answers == [same(0, 1), same(1, 2)]
  casebook.answer(different(1, 0))
  expect casebook.answers == [same(1, 2), different(1, 0)]
}

test "leaving a sighting unassigned takes back its joins, and keeps what it's different from" {
  var casebook = casebook_of([seen("a/x"), seen("a/y"), seen("a/z")], [same(0, 1), different(1, 2)])
  casebook.set_standing(1, :unassigned)
  expect casebook.answers == [different(1, 2)]
}

test "a cat keeps its name when its first sighting is taken away" {
  var casebook = casebook_of([seen("a/x"), seen("a/x")])
  casebook.name_cat([0, 1], "Cloud")
  expect casebook.name_of([1]) == "Cloud"
}

test "taking back an answer keeps the others, even those of the same sighting and verdict" {
  answers = [different(0, 1), different(0, 2), same(0, 3), different(3, 1)]
  var casebook = casebook_of(List.filled(4, seen("a/")), answers)
  casebook.take_back(different(0, 2))
  expect casebook.answers == [different(0, 1), same(0, 3), different(3, 1)]
}

test "a floor lapses if the figure or what it depends on is edited in the saved text" {
  var casebook = casebook_of(List.filled(3, seen("a/")), [different(0, 1)])
  casebook.set_floor(2)
  saved = json.encode(casebook)
  expect json.decode<Casebook>(saved).floor() == 2
  (was, now) = each(
    (`"fewest":2`, `"fewest":3`),
    (`"top_speed":5`, `"top_speed":6`),
    (`"minute":0`, `"minute":1`),
    (`"corrections":{}`, `"corrections":{"0,0":1}`),
    (`"first":"a"`, `"first":"b"`),
    (`"as_sorted"]`, `"unassigned"]`),
    (`"different"`, `"same"`),
    (`"a":0`, `"a":2`),
    (`"b":1`, `"b":2`),
  )
  expect json.decode<Casebook>(saved.replace(was, now)).floor() is none
}

test "answers that are added together have the floors that they'd have one at a time" {
  var together = casebook_of(List.filled(4, seen("a/")), [different(2, 3)]), singly = copy together
  together.add_answers([different(0, 1), same(0, 2), different(0, 3)], [2, 3])
  for (answer, floor) in [(different(0, 1), 2), (same(0, 2), 3)] {
    singly.answer(answer)
    singly.set_floor(floor)
  }

  singly.answer(different(0, 3))
  expect together == singly

  // The last floor depends on the earlier answers, and on their order.
  var edited = together.up_to(3)
  expect edited.floor() == 3
  edited.answers.swap(0, 1)
  expect edited.floor() is none
}

test "a casebook whose only answer has gone is as it began" {
  fresh = casebook_of(List.filled(2, seen("a/")))
  var casebook = answered(fresh, same(0, 1))
  expect casebook.floor() == 1
  if each(false, true) {
    casebook.take_back(same(0, 1))
  } else {
    for standing in [Standing.unassigned, :as_sorted] { casebook.set_standing(0, standing) }
  }

  expect casebook == fresh
}

test "a casebook reads back as it was saved" (casebook: Casebook) {
  expect json.decode<Casebook>(json.encode(casebook)) == casebook
}

test "doubting a sighting, or putting it back, keeps every answer" {
  answers: List<Answer> = [same(0, 1), different(1, 2)]
  var casebook = casebook_of(List.filled(3, seen("a/")), answers)
  for standing in [Standing.doubted, :as_sorted] {
    casebook.set_standing(1, standing)
    expect casebook.answers == answers
  }
}
