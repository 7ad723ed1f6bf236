import ./helpers { seen }

test "the fastest journey isn't always the longest or the quickest" {
  start = seen("", minute: 1000)
  (far, soon) = (seen("", east: 5000), seen("", east: 10, minute: 1001))
  hurried = seen("", east: 900, minute: 980)
  expect fastest_journey([start], [far, hurried, soon]) == (hurried, start)
  expect fastest_journey([start], [seen("")]) is none
}
