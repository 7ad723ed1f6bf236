// Counts words, such as markings or nicknames, over some sightings.
import ./survey { Sighting, Volunteer }

// A word, and how many sightings have it.
pub data Tally { key word: Text, count: Int }

// The commonest word comes first, and words that tie stay in the order that they first came.
pub fn tally(words: [Text]) -> List<Tally> {
  var counts = Map<Text, Int>()
  for word in words { counts.get_or_insert(word, 0) += 1 }
  counts.map((word, count) => Tally { word, count }).sorted_by(it => -it.count)
}

pub fn nicknames_in(sightings: [Sighting], volunteer: Volunteer) -> List<Tally> {
  nicknames = sightings.map(sighting => Text(sighting.nicknames.of(volunteer)))
  tally(nicknames.filter(nickname => not nickname.is_empty()))
}
