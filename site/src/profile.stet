// What the catalog says about each cat.
import ./casebook { Casebook }
import ./catalog { Catalog }
import ./home_range { HomeRange }
import ./spacing { key_of }
import ./survey { Minute, Sighting, Volunteer }
import ./tally { Tally, nicknames_in, tally }

// `members` has the positions of the cat's `sightings` in the survey. `first` is the first of them,
// which stays the same while other cats come and go.
pub data Profile {
  key first: Size,
  name: Text,
  members: List<Size>,
  sightings: List<Sighting>,
  range: HomeRange,
}

// What stands in place of a cat's name, for a sighting that belongs to none.
pub const no_cat = "Unassigned"

// The profiles are in the order of the catalog's cats.
pub fn profiles_of(casebook: Casebook, catalog: Catalog) -> List<Profile> {
  // The screens and the downloads list these, so the catalog's claims carry over to them.
  claim result.size == catalog.cats.size
  claim every i, profile in result { describes(profile, casebook, catalog.cats[i]) }

  var profiles = catalog.cats.map(members => profile_of(casebook, members))
  names = told_apart(profiles)
  for i, edit profile in profiles { profile.name = names[i] }
  profiles
}

// The downloads know a cat by its name, so one that reads like another gets its first sighting's
// id, until it doesn't.
fn told_apart(profiles: [Profile]) -> List<Text> {
  keys = (profiles.map(profile => profile.name) + [no_cat]).map(name => key_of(name))
  var taken = Set.of(keys), names = List<Text>()
  for i, profile in profiles {
    var name = copy profile.name, is_alone = keys.count(it => it == keys[i]) == 1
    while not is_alone {
      name += " ({profile.sightings[0].id})"
      is_alone = taken.add(key_of(name))
    }

    names.push(name)
  }

  names
}

spec fn describes(profile: Profile, casebook: Casebook, cat: [Size]) -> Bool {
  profile.members == cat
    and profile.sightings.size == cat.size
    and every i, member in cat { profile.sightings[i] == casebook.sighting(member) }
}

fn profile_of(casebook: Casebook, members: [Size]) -> Profile {
  sightings = members.map(member => casebook.sighting(member))
  Profile {
    first: members[0],
    name: casebook.name_of(members) else usual_name(sightings),
    members,
    sightings,
    range: HomeRange.around(sightings.map(sighting => sighting.camera)),
  }
}

// What each volunteer called the cat most often.
pub fn usual_name(sightings: [Sighting]) -> Text {
  names = Volunteer.all.filter_map(volunteer => nicknames_in(sightings, volunteer).first()?.word)
  if names.is_empty() { "Unnamed" } else { names.join(" / ") }
}

pub fn Profile.markings(self) -> List<Tally> {
  tally(@sightings.flat_map(sighting => sighting.markings))
}

// A marking that was noted in under a third of the sightings may have been a trick of the light.
pub fn Profile.usual_markings(self) -> List<Tally> {
  @markings().filter(it => it.count * 3 >= @members.size)
}

pub fn Profile.first_and_last(self) -> (Minute, Minute) {
  minutes = @sightings.map(sighting => sighting.minute).sorted()
  (minutes[0], minutes[minutes.size - 1])
}

pub fn Profile.cameras(self) -> List<Tally> {
  tally(@sightings.map(sighting => sighting.camera.name))
}
