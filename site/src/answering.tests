import ./helpers { answered, casebook_of, different, same, seen }

test "an answer that overrules both volunteers, or reverses another, leaves no floor" {
  casebook = casebook_of([seen("a/x"), seen("a/y"), seen("b/z")], [different(0, 1)])
  expect floor_of(answered(casebook, different(0, 2))) == 3
  expect floor_of(answered(casebook, same(0, 2))) is none
  expect floor_of(answered(casebook, same(0, 1))) is none
  expect answered(casebook, different(1, 0)) == casebook
}
