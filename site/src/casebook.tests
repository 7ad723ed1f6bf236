import json
import ./floors { floor_of }
import ./helpers { answered, casebook_of, different, same, seen }

test "a sighting that neither volunteer named is unassigned until it's matched" {
  var casebook = casebook_of([seen("a/"), seen("/"), seen("/x")])
  expect [0, 1, 2].map(i => casebook.is_assigned(i)) == [true, false, true]
  casebook.answer(different(0, 1))
  expect not casebook.is_assigned(1)
  casebook.answer(same(1, 2))
  expect casebook.is_assigned(1)
  casebook.take_back(same(1, 2))
  expect not casebook.is_assigned(1)
}

test "a pair has one answer, whichever way round it's given" {
  var casebook = casebook_of([seen("a/x"), seen("a/y"), seen("a/z")], [same(0, 1), same(1, 2)])
  casebook.answer(same(1, 0))
  expect casebook.answers == [same(0, 1), same(1, 2)]
  casebook.answer(different(1, 0))
  expect casebook.answers == [same(1, 2), different(1, 0)]
}

test "leaving a sighting unassigned takes back its joins, and keeps what it's different from" {
  var casebook = casebook_of([seen("a/x"), seen("a/y"), seen("a/z")], [same(0, 1), different(1, 2)])
  casebook.set_standing(1, :unassigned)
  expect casebook.answers == [different(1, 2)]
}

test "taking back an answer keeps the others, even those of the same sighting and verdict" {
  answers = [different(0, 1), different(0, 2), same(0, 3), different(3, 1)]
  var casebook = casebook_of(List.filled(4, seen("a/")), answers)
  casebook.take_back(different(0, 2))
  expect casebook.answers == [different(0, 1), same(0, 3), different(3, 1)]
}

test "a casebook whose only answer has gone is as it began" {
  fresh = casebook_of(List.filled(2, seen("a/")))
  var casebook = answered(fresh, same(0, 1))
  expect floor_of(casebook) == 1
  if each(false, true) {
    casebook.take_back(same(0, 1))
  } else {
    for standing in [Standing.unassigned, :as_sorted] { casebook.set_standing(0, standing) }
  }

  expect casebook == fresh
}

test "a casebook reads back as it was saved" (casebook: Casebook) {
  expect json.decode<Casebook>(json.encode(casebook)) == casebook
}

test "doubting a sighting, or putting it back, keeps every answer" {
  answers: List<Answer> = [same(0, 1), different(1, 2)]
  var casebook = casebook_of(List.filled(3, seen("a/")), answers)
  for standing in [Standing.doubted, :as_sorted] {
    casebook.set_standing(1, standing)
    expect casebook.answers == answers
  }
}
