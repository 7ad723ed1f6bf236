// What the catalog says about each cat.
import ./casebook { Casebook }
import ./catalog { Catalog }
import ./home_range { HomeRange }
import ./naming { shown_names }
import ./survey { Minute, Sighting }
import ./tally { Tally, tally }

// `members` has the positions of the cat's `sightings` in the survey. `first` is the first of them,
// which stays the same while other cats come and go.
pub data Profile {
  key first: Size,
  name: Text,
  members: List<Size>,
  sightings: List<Sighting>,
  range: HomeRange,
}

// The profiles are in the order of the catalog's cats.
pub fn profiles_of(casebook: Casebook, catalog: Catalog) -> List<Profile> {
  // The screens and the downloads list these, so the catalog's claims carry over to them.
  claim result.size == catalog.cats.size
  claim every i, profile in result { describes(profile, casebook, catalog.cats[i]) }

  names = shown_names(casebook, catalog)
  List.filled_by(catalog.cats.size, i => new_profile(casebook, catalog.cats[i], names[i]))
}

spec fn describes(profile: Profile, casebook: Casebook, cat: [Size]) -> Bool {
  profile.members == cat
    and profile.sightings.size == cat.size
    and every i, member in cat { profile.sightings[i] == casebook.sighting(member) }
}

fn new_profile(casebook: Casebook, members: [Size], name: Str) -> Profile {
  sightings = members.map(member => casebook.sighting(member))
  Profile {
    first: members[0],
    name,
    members,
    sightings,
    range: HomeRange.around(sightings.map(sighting => sighting.camera)),
  }
}

pub fn Profile.markings(self) -> List<Tally> {
  tally(@sightings.flat_map(sighting => sighting.markings))
}

// A marking that was noted in under a third of the sightings may have been a trick of the light.
pub fn Profile.usual_markings(self) -> List<Tally> {
  @markings().filter(it => it.count * 3 >= @members.size)
}

pub fn Profile.first_and_last(self) -> (Minute, Minute) {
  minutes = @sightings.map(sighting => sighting.minute).sorted()
  (minutes[0], minutes[minutes.size - 1])
}

pub fn Profile.cameras(self) -> List<Tally> {
  tally(@sightings.map(sighting => sighting.camera.name))
}
