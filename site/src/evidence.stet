// What a ranger would weigh in deciding whether two sets of sightings are one cat.
import ./journey { speed_needed }
import ./survey { Sighting }
import ./tally { tally }

// How many sightings on each side have a marking.
pub data Noted { key marking: Text, left: Int, right: Int }

// The markings that were noted most often come first.
pub fn compare_markings(left: [Sighting], right: [Sighting]) -> List<Noted> {
  tally((left + right).flat_map(sighting => sighting.markings)).map(it => Noted {
    marking: it.word,
    left: left.count(sighting => sighting.markings.has(it.word)),
    right: right.count(sighting => sighting.markings.has(it.word)),
  })
}

// The sighting from each side that one cat would have to hurry most between, with the earlier
// first. It's none if all the sightings are in one place.
pub fn fastest_journey(left: [Sighting], right: [Sighting]) -> (Sighting, Sighting)? {
  var fastest: (Sighting, Sighting)? = none, top = 0.0
  for a in left {
    for b in right {
      if speed_needed(a, b) <= top { continue }
      top = speed_needed(a, b)
      fastest = if a.minute <= b.minute { (a, b) } else { (b, a) }
    }
  }

  fastest
}
