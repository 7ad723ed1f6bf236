// Matches one volunteer's nicknames with the other's, by the sightings that they share.
import ./survey { Sighting, Survey, Volunteer }
import ./tally { Tally, nicknames_in, tally }

// Sightings that nicknames connect, directly or not. They're in an order that keeps each nickname
// near those that it overlaps.
pub data Cluster { key first: Size, members: List<Size>, sightings: List<Sighting> }

// A nickname of one volunteer's, whose sightings the other sorted into several `parts`.
pub data Split { joiner: Volunteer, nickname: Text, parts: List<Tally> }

// A sighting that neither volunteer named is in no cluster. `order` has the positions of the
// sightings, with the earliest first.
pub fn clusters_of(survey: Survey, order: [Size]) -> List<Cluster> {
  var is_taken = survey.sightings.map(sighting => not sighting.is_named())
  var clusters = List<Cluster>()
  for first in order {
    if is_taken[first] { continue }

    // Walking again from where the first walk ended lays a row of overlaps out from one end.
    far_end = walk_from(first, survey.sightings, order).last() else panic("a walk has its start")
    members = walk_from(far_end, survey.sightings, order)
    for member in members { is_taken[member] = true }
    clusters.push(Cluster { first, members, sightings: members.map(it => survey.sightings[it]) })
  }

  clusters
}

// The sightings that shared nicknames lead to, with the nearest first.
fn walk_from(start: Size, sightings: [Sighting], order: [Size]) -> List<Size> {
  var reached: List<Size> = [start], visited = 0
  var is_reached = List.filled_by(sightings.size, position => position == start)
  while visited < reached.size {
    here = sightings[reached[visited]]
    for position in order {
      if not is_reached[position] and Volunteer.all.any(it => it.joins(here, sightings[position])) {
        is_reached[position] = true
        reached.push(position)
      }
    }

    visited += 1
  }

  reached
}

pub fn Cluster.splits(self) -> List<Split> {
  var splits = List<Split>()
  for joiner in Volunteer.all {
    for name in nicknames_in(@sightings, joiner) {
      joined = @sightings.filter(sighting => sighting.nicknames.of(joiner) == name.word)
      parts = nicknames_in(joined, joiner.other())
      if parts.size > 1 { splits.push(Split { joiner, nickname: name.word, parts }) }
    }
  }

  splits
}

// How many of its sightings the volunteer gave no nickname.
pub fn Cluster.unplaced_by(self, volunteer: Volunteer) -> Int {
  @sightings.count(sighting => sighting.nicknames.of(volunteer).is_empty())
}

// The volunteer's nicknames in the cluster's order. An empty one is for what they couldn't place.
pub fn Cluster.column(self, volunteer: Volunteer) -> List<Tally> {
  words = @sightings.map(sighting => Text(sighting.nicknames.of(volunteer)))
  tally(words).sorted_by(it => words.find(it.word) else panic("it was tallied"))
}
