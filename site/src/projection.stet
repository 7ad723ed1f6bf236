// Fits the cameras onto a map, with north at the top and the same scale both ways.
import ./survey { Camera }

pub const width = 700.0
pub const height = 470.0

// This leaves room for the cameras' names.
const margin = 62.0

// Without a least size, a survey with one camera would have no scale.
const least_meters_across = 200.0

// `scale` is in the map's units to a meter.
pub data Projection { middle_east: F64, middle_north: F64, scale: F64 }

pub fn Projection.fitting(cameras: [Camera]) -> Projection {
  (middle_east, across) = extent(cameras.map(camera => camera.east))
  (middle_north, up) = extent(cameras.map(camera => camera.north))
  scale = min((width - 2.0 * margin) / across, (height - 2.0 * margin) / up)
  Projection { middle_east, middle_north, scale }
}

// The middle of some coordinates, and the distance that they cover.
fn extent(coordinates: [Int]) -> (F64, F64) {
  (low, high) = (F64(coordinates.min() else 0), F64(coordinates.max() else 0))
  ((low + high) / 2.0, max(high - low, least_meters_across))
}

pub fn Projection.point(self, east: Int, north: Int) -> (F64, F64) {
  x = width / 2.0 + (F64(east) - @middle_east) * @scale
  y = height / 2.0 - (F64(north) - @middle_north) * @scale
  (x.round(), y.round())
}

pub fn Projection.place(self, camera: Camera) -> (F64, F64) { @point(camera.east, camera.north) }

// A path through the cameras, as SVG writes it.
pub fn Projection.line(self, cameras: [Camera]) -> Text {
  points = cameras.map(camera => @place(camera)).map(((x, y)) => "{x} {y}")
  "M{points.join("L")}"
}

pub fn Projection.outline(self, cameras: [Camera]) -> Text { "{@line(cameras)}Z" }

// The longest round distance whose bar takes no more than a quarter of the map's width.
pub fn Projection.bar_meters(self) -> F64 {
  var meters = 10.0
  loop {
    for step in [2.0, 2.5, 2.0] {
      if meters * step * @scale > width / 4.0 { return meters }
      meters *= step
    }
  }
}
