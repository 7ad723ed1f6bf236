// Where a review is still undecided: the pairs of cats that a volunteer joined, and that nothing
// has yet shown to be the same or different.
import ./catalog { Catalog }
import ./review { Review }
import ./survey { Sighting, Volunteer }
import ./tangle { Tangle }

// The tangle's groups are the catalog's cats. For each pair that a volunteer joined, with the
// earlier cat first, `witnesses` has the sighting of each that the ranger should be shown.
pub data Disputes { tangle: Tangle, witnesses: Map<(Size, Size), (Size, Size)> }

pub fn Disputes.of(review: Review, catalog: Catalog) -> Disputes {
  claim result.tangle.size() == catalog.cats.size

  sightings = review.casebook.survey.sightings
  witnesses = best_witnesses(sightings, review.casebook.in_time_order(), catalog)

  var tangle = Tangle(catalog.cats.size)
  for (a, b), _ in witnesses { tangle.relate(a, b, :open) }
  for link in review.grouping.aparts {
    if catalog.cat_of(link.from) is some(a) and catalog.cat_of(link.to) is some(b) {
      tangle.relate(a, b, :apart)
    }
  }

  Disputes { tangle, witnesses }
}

// The sightings with the most markings noted are the easiest to judge by.
fn best_witnesses(
  sightings: [Sighting],
  order: [Size],
  catalog: Catalog,
) -> Map<(Size, Size), (Size, Size)> {
  var witnesses = Map<(Size, Size), (Size, Size)>()
  for (a, b) in joined_pairs(sightings, order) {
    (some(cat_a), some(cat_b)) = (catalog.cat_of(a), catalog.cat_of(b)) else continue
    if cat_a == cat_b { continue }
    (cats, pair) = if cat_a < cat_b { ((cat_a, cat_b), (a, b)) } else { ((cat_b, cat_a), (b, a)) }
    edit best = witnesses.get_or_insert(cats, pair)
    if detail(sightings, pair) > detail(sightings, best) { best = pair }
  }

  witnesses
}

fn detail(sightings: [Sighting], pair: (Size, Size)) -> Int {
  sightings[pair.0].markings.size + sightings[pair.1].markings.size
}

// Each two sightings that a volunteer gave the same nickname.
fn joined_pairs(sightings: [Sighting], order: [Size]) -> List<(Size, Size)> {
  var pairs = List<(Size, Size)>()
  for volunteer in Volunteer.all {
    var so_far = Map<Text, List<Size>>()
    for later in order {
      nickname = sightings[later].nicknames.of(volunteer)
      if nickname.is_empty() { continue }
      edit namesakes = so_far.get_or_insert(nickname, [])
      for earlier in namesakes { pairs.push((earlier, later)) }
      namesakes.push(later)
    }
  }

  pairs
}
