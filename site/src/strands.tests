import ./helpers { seen, survey_of }
import ./matching { clusters_of }

type Few = Int where 0 <= it <= 3

test "each strand ends at its own place in its own nickname's box" (names: List<(Few, Few)>) {
  survey =
    survey_of(names[..min(names.size, 100)].map(((a, b)) => seen("{a}/{b}".replace("0", ""))))
  for cluster in clusters_of(survey, List<Size>.filled_by(survey.sightings.size, it => it)) {
    for volunteer in Volunteer.all {
      column = Column.of(cluster, volunteer)
      for i, end in column.ends {
        boxes = column.boxes.filter(it => it.top < end < it.top + it.height)
        expect boxes.map(it => it.nickname) == [Text(cluster.sightings[i].nicknames.of(volunteer))]
        expect column.ends.count(other => other == end) == 1
      }
    }
  }
}
