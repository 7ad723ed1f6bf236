// Corrections to the cameras' clocks.
import ./survey { Sighting }
import ./when

pub const max_minutes = 1440

// The minutes that are added to the sheet's times. It's positive if the clock was behind.
pub type Correction = Int where -max_minutes <= it <= max_minutes

// Each is kept under its camera's name.
pub type Corrections = Map<Text, Correction>

// No sighting is moved to a time that a sheet couldn't have.
pub fn are_possible(corrections: Corrections, sightings: [Sighting]) -> Bool {
  sightings.all(sighting => {
    correction = corrections.get(sighting.camera.name) else return true
    0 <= sighting.minute + correction <= when.latest
  })
}
