fn camera(east: Int, north: Int) -> Camera { Camera { name: "", east, north } }

test "north is up, and a kilometer is as long one way as the other" {
  cameras = [camera(1000, 1000), camera(6760, 1000), camera(1000, 2000)]
  projection = Projection.fitting(cameras)
  expect projection.outline(cameras) == "M62 285L638 285L62 185Z"
  expect projection.bar_meters() == 1000.0
}

test "every camera is on the map, and so is the scale bar" (cameras: List<Camera>) {
  projection = Projection.fitting(cameras)
  expect 0.0 < projection.bar_meters() * projection.scale <= width / 4.0
  for each_camera in cameras {
    (x, y) = projection.place(each_camera)
    expect margin <= x <= width - margin and margin <= y <= height - margin
  }
}
