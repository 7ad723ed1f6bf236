import ./survey { Meters }

fn range_of(places: [(Meters, Meters)]) -> HomeRange {
  HomeRange.around(places.map(((east, north)) => Camera { name: "", east, north }))
}

test "a camera inside the range, or on its edge, isn't a corner" {
  range = range_of([(0, 0), (400, 300), (200, 100), (400, 0), (200, 0), (0, 300), (0, 0)])
  expect range.corners.map(it => (it.east, it.north)) == [(0, 0), (400, 0), (400, 300), (0, 300)]
  expect range.label() == "12 ha, 500 m across"
}

expect range_of([(0, 0), (300, 0), (0, 100)]).label() == "1.5 ha, 316 m across"
expect range_of([(0, 0), (1500, 2000), (750, 1000)]).label() == "2.5 km across"
expect range_of([(5, 5), (5, 5), (5, 5)]).label() == "one place only"

test "a range has every camera inside it, and only cameras for corners" (places: List<(u8, u8)>) {
  cameras = places.map(((east, north)) => Camera { name: "", east, north })
  corners = HomeRange.around(cameras).corners
  expect corners.is_empty() == cameras.is_empty()
  for i, from in corners {
    to = corners[(i + 1) % corners.size]
    expect cameras.has(from)
    for camera in cameras {
      left = (to.east - from.east) * (camera.north - from.north)
      right = (to.north - from.north) * (camera.east - from.east)
      expect left >= right
    }
  }
}

test "a range is as far across as its farthest cameras, and as large as any three" (
  places: List<(u8, u8)>,
) {
  cameras = places[..min(places.size, 12)].map(((east, north)) => Camera { name: "", east, north })
  range = HomeRange.around(cameras)
  var longest = 0, largest = 0
  for a in cameras {
    for b in cameras {
      (across, up) = (b.east - a.east, b.north - a.north)
      longest = max(longest, across * across + up * up)
      for c in cameras {
        largest = max(largest, across * (c.north - a.north) - up * (c.east - a.east))
      }
    }
  }

  expect range.meters_across() == F64(longest).sqrt()

  // The shoelace formula, which like `largest` gives twice the area.
  var doubled = 0
  for i, from in range.corners {
    to = range.corners[(i + 1) % range.corners.size]
    doubled += from.east * to.north - to.east * from.north
  }

  expect doubled >= largest and range.hectares() == F64(doubled) / 2.0 / 10_000.0
}
