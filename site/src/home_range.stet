// A cat's range is the smallest convex shape around the cameras that saw it, which ecologists call
// its minimum convex polygon.
import ./journey { distance_label, meters_between }
import ./survey { Camera }

// The corners go counterclockwise. Cameras in a straight line give just two, and one camera one.
pub data HomeRange { corners: List<Camera> }

pub fn HomeRange.around(cameras: [Camera]) -> HomeRange {
  places = Map.of(cameras, camera => ((camera.east, camera.north), camera)).values()
  west_to_east = places.sorted_by(camera => (camera.east, camera.north))
  if west_to_east.size <= 2 { return HomeRange { corners: west_to_east } }
  HomeRange { corners: side(west_to_east) + side(west_to_east.reversed()) }
}

// Half of the outline, by Andrew's monotone chain. It leaves its last corner to the other half.
fn side(cameras: [Camera]) -> List<Camera> {
  var corners = List<Camera>()
  for camera in cameras {
    while corners is [.., before, last] and turn(before, last, camera) <= 0 { _ = corners.pop() }
    corners.push(camera)
  }

  _ = corners.pop()
  corners
}

// Twice the area of the triangle. It's positive if going from a to b to c turns left.
fn turn(a: Camera, b: Camera, c: Camera) -> Int {
  (b.east - a.east) * (c.north - a.north) - (b.north - a.north) * (c.east - a.east)
}

pub fn HomeRange.hectares(self) -> F64 {
  var doubled = 0
  for i in 2..@corners.size { doubled += turn(@corners[0], @corners[i - 1], @corners[i]) }
  F64(doubled) / 2.0 / 10_000.0
}

// The distance between the two cameras that are farthest apart.
pub fn HomeRange.meters_across(self) -> F64 {
  var longest = 0.0
  for a in @corners {
    for b in @corners { longest = max(longest, meters_between(a, b)) }
  }

  longest
}

pub fn HomeRange.label(self) -> Text {
  across = "{distance_label(@meters_across())} across"
  match @corners.size {
    0..=1 => "one place only"
    2 => across
    else => "{@hectares().to_fixed(if @hectares() < 10.0 { 1 } else { 0 })} ha, {across}"
  }
}
