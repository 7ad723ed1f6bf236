// Corrections to the cameras' clocks.
import ./survey { Sighting }
import ./when

pub const max_minutes = 1440

// The minutes that are added to the sheet's times. It's positive if the clock was behind.
pub type Correction = Int where -max_minutes <= it <= max_minutes

// Each is kept under its camera's name.
pub type Corrections = Map<Text, Correction>

// No sighting is moved to a time that a sheet couldn't have.
pub fn are_possible(corrections: Corrections, sightings: [Sighting]) -> Bool {
  sightings.all(sighting => {
    correction = corrections.get(sighting.camera.name) else return true
    0 <= sighting.minute + correction <= when.latest
  })
}

pub type Minutes = Int where 0 <= it <= max_minutes

// Reads "1440" or "1,440". A comma anywhere else may be a decimal point.
pub fn read_minutes(typed: Str) -> Minutes? {
  text = typed.trim()
  minutes = try Minutes.of(try text.replace(",", "").parse_digits(10))
  if text.has(',') and text != minutes.with_commas() { none } else { minutes }
}

// Which way a clock was wrong.
pub type Direction = behind | ahead

pub fn Direction.correction(self, minutes: Minutes) -> Correction {
  if self is :behind { minutes } else { -minutes }
}

// As in "Lighthouse: 60 minutes behind".
pub fn describe(camera: Str, correction: Correction) -> Text {
  direction = if correction < 0 { Direction.ahead } else { :behind }
  "{camera}: {correction.abs().with_noun("minute", "minutes")} {direction.name}"
}
