import ./helpers { casebook_of, different, same, seen, with_correction }

test "a floor lapses if the figure or what it depends on is edited in the saved text" {
  var casebook = casebook_of(List.filled(3, seen("a/")), [different(0, 1)])
  set_floor(edit casebook, 2)
  saved = json.encode(casebook)
  expect floor_of(json.decode<Casebook>(saved)) == 2
  (was, now) = each(
    (`"fewest":2`, `"fewest":3`),
    (`"top_speed":5`, `"top_speed":6`),
    (`"minute":0`, `"minute":1`),
    (`"corrections":{}`, `"corrections":{"0,0":1}`),
    (`"first":"a"`, `"first":"b"`),
    (`"as_sorted"]`, `"unassigned"]`),
    (`"different"`, `"same"`),
    (`"a":0`, `"a":2`),
    (`"b":1`, `"b":2`),
  )
  expect floor_of(json.decode<Casebook>(saved.replace(was, now))) is none
}

test "answers that are added together have the floors that they'd have one at a time" {
  var together = casebook_of(List.filled(4, seen("a/")), [different(2, 3)]), singly = copy together
  add_answers(edit together, [different(0, 1), same(0, 2), different(0, 3)], [2, 3])
  for (answer, floor) in [(different(0, 1), 2), (same(0, 2), 3)] {
    singly.answer(answer)
    set_floor(edit singly, floor)
  }

  singly.answer(different(0, 3))
  expect together == singly

  // The last floor depends on the earlier answers, and on their order.
  var edited = together.up_to(3)
  expect floor_of(edited) == 3
  edited.answers.swap(0, 1)
  expect floor_of(edited) is none
}

test "a floor lapses while a clock is other than it was" {
  two_cameras = casebook_of([
    seen("a/", minute: 100),
    seen("a/", east: 9, minute: 130),
    seen("a/", minute: 160),
  ])
  var casebook = with_correction(two_cameras, "0,0", 60)
  casebook.answer(different(0, 1))
  set_floor(edit casebook, 2)
  changed = with_correction(casebook, "0,0", each(0, 59))
  expect floor_of(changed) is none and floor_of(with_correction(changed, "0,0", 60)) == 2
}
