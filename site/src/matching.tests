import ./helpers { seen, survey_of }

test "nicknames that overlap make one cluster, and a blank joins nothing" {
  survey = survey_of([seen("a/x"), seen("c/"), seen("b/y"), seen("/"), seen("a/y"), seen("d/")])
  expect clusters_of(survey, [0, 1, 2, 3, 4, 5]).map(it => it.members.sorted())
    == [[0, 2, 4], [1], [5]]
}

test "a split is a nickname that the other volunteer gave several names, and a blank isn't one" {
  survey = survey_of([seen("a/x"), seen("a/y"), seen("a/y"), seen("b/y"), seen("b/")])
  [cluster] = clusters_of(survey, [0, 1, 2, 3, 4]) else panic("they all overlap")
  said = cluster.splits().map(it => (it.joiner, it.nickname, it.parts.map(part => part.word)))
  expect said == [(Volunteer.first, "a", ["y", "x"]), (Volunteer.second, "y", ["a", "b"])]
  expect (cluster.unplaced_by(:first), cluster.unplaced_by(:second)) == (0, 1)
}

test "a row of overlaps is laid out from one end, even if its first sighting is in the middle" {
  survey = survey_of([seen("b/y"), seen("a/x"), seen("b/x"), seen("c/y")])
  [cluster] = clusters_of(survey, [0, 1, 2, 3]) else panic("they all overlap")
  expect cluster.column(:first).map(it => it.word) == ["a", "b", "c"]
  expect cluster.column(:second).map(it => it.word) == ["x", "y"]
}
