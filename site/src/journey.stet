// Whether one cat could have got from one sighting to another, and how to word such a trip.
import ./survey { Camera, Sighting }
import ./when

pub const highest_top_speed = 20

// The fastest that a cat is thought to travel between cameras, in km/h.
pub type TopSpeed = Int where 1 <= it <= highest_top_speed

pub const usual_top_speed: TopSpeed = 5

// No two places on the grid are this far apart.
const longest_journey_meters = 15_000_000

pub fn squared_meters(a: Camera, b: Camera) -> Int {
  (across, up) = (a.east - b.east, a.north - b.north)
  across * across + up * up
}

pub fn meters_between(a: Camera, b: Camera) -> F64 { F64(squared_meters(a, b)).sqrt() }

pub fn minutes_between(a: Sighting, b: Sighting) -> Int { (a.minute - b.minute).abs() }

// Times are only kept to the minute, so the cat may have had up to a minute longer than it seems.
fn minutes_allowed(a: Sighting, b: Sighting) -> Int { minutes_between(a, b) + 1 }

// The speed that a cat would need in a straight line, in km/h. It's for showing, and decides
// nothing.
pub fn speed_needed(a: Sighting, b: Sighting) -> F64 {
  meters_between(a.camera, b.camera) / 1000.0 / (F64(minutes_allowed(a, b)) / 60.0)
}

// The straight line between the cameras is longer than the speed multiplied by the time. Both sides
// are multiplied by 60 and squared, so that nothing is rounded.
pub spec fn is_out_of_reach(a: Sighting, b: Sighting, top_speed: TopSpeed) -> Bool {
  (across, up) = (a.camera.east - b.camera.east, a.camera.north - b.camera.north)
  minutes = max(a.minute, b.minute) - min(a.minute, b.minute) + 1
  reach = top_speed * 1000 * minutes
  (across * across + up * up) * 60 * 60 > reach * reach
}

pub fn is_too_fast(a: Sighting, b: Sighting, top_speed: TopSpeed) -> Bool {
  claim result == is_out_of_reach(a, b, top_speed)
  claim result == is_out_of_reach(b, a, top_speed)
  claim never panics

  // A cat is never made into two for staying where it is.
  claim if a.camera == b.camera { not result }

  reach = top_speed * 1000 * minutes_allowed(a, b)
  squared = squared_meters(a.camera, b.camera)
  prove is_out_of_reach(a, b, top_speed) == (squared * 3600 > reach * reach)
  prove squared <= longest_journey_meters * longest_journey_meters

  // The square of a longer reach might overflow.
  reach < longest_journey_meters * 60 and squared * 3600 > reach * reach
}

pub fn distance_label(meters: F64) -> Text {
  if meters < 999.5 { "{meters.to_fixed(0)} m" } else { "{(meters / 1000.0).to_fixed(1)} km" }
}

// As in "4.2 km in 17 minutes, or 14.1 km/h".
pub fn trip(from: Sighting, to: Sighting, top_speed: TopSpeed) -> Text {
  distance = distance_label(meters_between(from.camera, to.camera))
  speed = speed_needed(from, to)
  var pace = if speed < 0.1 { "under 0.1" } else { speed.to_fixed(1) }

  // A journey that's rejected can round down to the top speed, though never below it.
  if pace == "{top_speed}.0" and is_too_fast(from, to, top_speed) { pace = "just over {top_speed}" }
  "{distance} in {when.span(minutes_between(from, to))}, or {pace} km/h"
}
