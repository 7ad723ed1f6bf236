// What the cameras saw, and what the two volunteers called it.
import json { Json }

// A grid reference in meters, as in New Zealand Transverse Mercator.
pub type Meters = Int where 0 <= it <= 10_000_000

// The minutes since the start of 1970, by the cameras' clocks, which have no time zone.
pub type Minute = Int where 0 <= it <= 5_000_000_000

pub data Camera is Json { name: Text, east: Meters, north: Meters }

pub type Volunteer = first | second

pub fn Volunteer.other(self) -> Volunteer {
  if self is :first { :second } else { :first }
}

// Something that each volunteer has one of, such as a name.
pub data PerVolunteer is Json { first: Text, second: Text }

pub fn PerVolunteer.of(self, volunteer: Volunteer) -> Str {
  if volunteer is :first { @first } else { @second }
}

// A nickname is empty if that volunteer couldn't tell which cat it was.
pub data Sighting is Json {
  id: Text,
  camera: Camera,
  minute: Minute,
  markings: List<Text>,
  nicknames: PerVolunteer,
}

pub fn Sighting.is_named(self) -> Bool {
  Volunteer.all.any(volunteer => not @nicknames.of(volunteer).is_empty())
}

// Whether a volunteer sorted the two sightings as the same cat.
pub fn Volunteer.joins(self, a: Sighting, b: Sighting) -> Bool {
  claim result == match self {
    :first => a.nicknames.first == b.nicknames.first and b.nicknames.first != ""
    :second => a.nicknames.second == b.nicknames.second and b.nicknames.second != ""
  }

  not a.nicknames.of(self).is_empty() and a.nicknames.of(self) == b.nicknames.of(self)
}

pub const max_sightings = 1000

pub data Survey is Json { title: Text, volunteers: PerVolunteer, sightings: List<Sighting> }
  where sightings.size <= max_sightings

// Each camera that saw something, once, in the order that they first did.
pub fn Survey.cameras(self) -> List<Camera> {
  Map.of(@sightings.sorted_by(it => it.minute), it => (it.camera.name, it.camera)).values()
}
