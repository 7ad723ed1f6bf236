// Lays out a cluster as two columns of nicknames, with a strand across for each sighting.
import ./matching { Cluster }
import ./survey { Volunteer }

// These are in pixels.
const least_box_height = 28.0
const box_gap = 6.0
const widest_spacing = 9.0
const usual_most_height = 300.0

pub data NameBox { key nickname: Text, count: Int, top: F64, height: F64 }

// `ends` says how far down each of the cluster's members meets this column.
pub data Column { boxes: List<NameBox>, ends: List<F64>, height: F64 }

// The distance from one strand to the next, which shrinks in a large cluster.
pub fn spacing(cluster: Cluster) -> F64 {
  min(widest_spacing, usual_most_height / F64(cluster.members.size))
}

// Within a box, the strands are in the order of their other ends, so that they don't cross there.
pub fn Column.of(cluster: Cluster, volunteer: Volunteer) -> Column {
  across = cluster.column(volunteer.other()).map(it => it.word)
  nicknames = cluster.sightings.map(sighting => sighting.nicknames)
  order = List<Size>.filled_by(nicknames.size, i => i).sorted_by(i => {
    other_end = across.find(nicknames[i].of(volunteer.other())) else 0
    (other_end, cluster.sightings[i].minute, cluster.members[i])
  })

  var boxes = List<NameBox>(), ends = List.filled(nicknames.size, 0.0), top = 0.0
  for name in cluster.column(volunteer) {
    bundle = F64(name.count) * spacing(cluster)
    height = max(least_box_height, bundle)
    for place, i in order.filter(i => nicknames[i].of(volunteer) == name.word) {
      ends[i] = top + (height - bundle) / 2.0 + (F64(place) + 0.5) * spacing(cluster)
    }

    boxes.push(NameBox { nickname: name.word, count: name.count, top, height })
    top += height + box_gap
  }

  Column { boxes, ends, height: top - box_gap }
}
