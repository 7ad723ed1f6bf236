// What Compare is showing.
import ./desk

// The two sightings that the ranger has chosen to compare.
pub var pair: (Size, Size)? = none

pub live is_possible = desk.time_order.size >= 2

pub fn show(a: Size, b: Size) { @pair = (a, b) }

// The ranger picks the other sighting afterward.
pub fn show_with_any(sighting: Size) {
  if desk.time_order.first_where(it => it != sighting) is some(other) { show(sighting, other) }
}

pub fn show_any_two() {
  if desk.time_order.first() is some(first) { show_with_any(first) }
}

pub fn close() { @pair = none }
