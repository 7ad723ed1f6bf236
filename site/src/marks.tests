import ./helpers { casebook_of, different, marked, outlook_of, rows_of, same, seen }

// What's shown beside each answer.
fn labels(casebook: Casebook) -> List<Text> {
  rows_of(casebook, WorkLimits {})[1..].map(row => row.label())
}

test "a mark becomes an answer even if the earlier ones imply it" {
  casebook = casebook_of(List.filled(3, seen("a/")), [different(1, 2)])
  expect marked(casebook, [same(0, 1), different(0, 2)]).answers
    == [different(1, 2), same(0, 1), different(0, 2)]
}

// S0 and S1 are one cat, which links two nicknames with two more sightings each. It's only cut off
// from a nickname once it's different from both of those.
fn two_nicknames() -> Casebook {
  casebook_of(["a/x", "a/x", "a/", "a/", "/x", "/x"].map(it => seen(it)))
}

test "each row has the count that the marks so far leave together" {
  marks = [2, 3, 4, 5].map(other => different(0, other))
  expect labels(marked(two_nicknames(), marks)) == ["2 to 5", "2 to 5", "3 to 5", "3 to 5"]
}

test "a row that the save had no work left for says “about”, and isn't above the next" {
  marks = [2, 3, 4, 5].map(other => different(0, other))
  hurried = WorkLimits { all_forecasts: 0, all_marks: 0 }
  expect labels(marked(two_nicknames(), marks, limits: hurried))
    == ["about 1 to 5", "about 1 to 5", "3 to 5", "3 to 5"]
}

test "“same” about lookalikes lowers both ends, and leaves no floor from there on" {
  casebook = casebook_of(["a/w", "b/x", "c/y", "d/z"].map(it => seen(it, markings: ["tabby"])))
  saved = marked(casebook, [different(0, 1), same(0, 2), different(0, 3)])
  expect labels(saved) == ["4", "3", "3"] and outlook_of(saved).pairs_to_check() == 1
  expect [1, 2, 3].map(number => floor_of(saved.up_to(number))) == [4, none, none]
}
