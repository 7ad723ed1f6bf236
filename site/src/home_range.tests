import ./survey { Meters }

fn range_of(places: [(Meters, Meters)]) -> HomeRange {
  HomeRange.around(places.map(((east, north)) => Camera { name: "", east, north }))
}

test "a camera inside the range, or on its edge, isn't a corner" {
  range = range_of([(0, 0), (400, 300), (200, 100), (400, 0), (200, 0), (0, 300), (0, 0)])
  expect range.corners.map(it => (it.east, it.north)) == [(0, 0), (400, 0), (400, 300), (0, 300)]
  expect range.label() == "12 ha, 500 m across"
}

expect range_of([(0, 0), (300, 0), (0, 100)]).label() == "1.5 ha, 316 m across"
expect range_of([(0, 0), (1500, 2000), (750, 1000)]).label() == "2.5 km across"
expect range_of([(5, 5), (5, 5), (5, 5)]).label() == "one place only"

test "a range has every camera inside it, and only cameras for corners" (places: List<(u8, u8)>) {
  cameras = places.map(((east, north)) => Camera { name: "", east, north })
  corners = HomeRange.around(cameras).corners
  expect corners.is_empty() == cameras.is_empty()
  for i, from in corners {
    to = corners[(i + 1) % corners.size]
    expect cameras.has(from)
    for camera in cameras {
      left = (to.east - from.east) * (camera.north - from.north)
      right = (to.north - from.north) * (camera.east - from.east)
      expect left >= right
    }
  }
}
