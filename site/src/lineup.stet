// One cat beside all that could be it. A cat is known here by its position in the catalog.
import ./catalog { Catalog }
import ./journey { squared_meters }
import ./lookalikes { markings_of }
import ./outlook { Outlook }
import ./survey { Camera, Minute, Sighting }

pub data Lineup { key cat: Size, is_in_question: Bool, candidates: Int }

// The ranger judges by two sightings: `ours` is of the lineup's cat, and `theirs` of this one.
// `closest` has a camera of each.
pub data Candidate {
  key cat: Size,
  ours: Size,
  theirs: Size,
  shared: List<Text>,
  closest: (Camera, Camera),
}

// Cats in question come first, then those with the most candidates, then the one first seen.
pub fn lineups_of(sightings: [Sighting], catalog: Catalog, outlook: Outlook) -> List<Lineup> {
  var asked = List.filled(sightings.size, 0)
  for question in outlook.questions {
    asked[question.a] += 1
    asked[question.b] += 1
  }

  var lineups = List<Lineup>()
  for cat, members in catalog.cats {
    questions = members.sum(member => asked[member])
    candidates = if questions > 0 { questions } else { outlook.lookalikes[cat].size }
    if candidates > 0 {
      lineups.push(Lineup { cat, is_in_question: questions > 0, candidates })
    }
  }

  seen_from = catalog.cats.map(members => first_seen(sightings, members))
  lineups.sorted_by(it => (not it.is_in_question, -it.candidates, seen_from[it.cat]))
}

// The most shared markings come first, then the nearest, then the one first seen.
pub fn candidates_of(
  sightings: [Sighting],
  catalog: Catalog,
  outlook: Outlook,
  cat: Size,
) -> List<Candidate> {
  markings = markings_of(sightings, catalog.cats[cat]).keys()
  candidates = pairs_to_judge(sightings, catalog, outlook, cat).map(((ours, theirs)) => {
    other = catalog.cat_of(theirs) else panic("a candidate is a cat")
    noted = markings_of(sightings, catalog.cats[other])
    shared = markings.filter(marking => noted.has(marking))
    closest = closest_cameras(sightings, catalog.cats[cat], catalog.cats[other])
    Candidate { cat: other, ours, theirs, shared, closest }
  })

  seen_from = catalog.cats.map(members => first_seen(sightings, members))
  candidates.sorted_by(it => {
    (-it.shared.size, squared_meters(it.closest.0, it.closest.1), seen_from[it.cat])
  })
}

// A sighting of the cat, and one of each cat that it has a question with, or else each lookalike.
fn pairs_to_judge(
  sightings: [Sighting],
  catalog: Catalog,
  outlook: Outlook,
  cat: Size,
) -> List<(Size, Size)> {
  members = Set.of(catalog.cats[cat])
  var asked = List<(Size, Size)>()
  for question in outlook.questions {
    if members.has(question.a) { asked.push((question.a, question.b)) }
    if members.has(question.b) { asked.push((question.b, question.a)) }
  }

  if not asked.is_empty() { return asked }
  ours = best_described(sightings, catalog.cats[cat])
  outlook.lookalikes[cat].map(other => (ours, best_described(sightings, catalog.cats[other])))
}

fn best_described(sightings: [Sighting], members: [Size]) -> Size {
  members.min_by(it => (-sightings[it].markings.size, sightings[it].minute))
    else panic("a cat has a sighting")
}

// A saved review's sightings needn't be in the order of their times.
fn first_seen(sightings: [Sighting], members: [Size]) -> (Minute, Size) {
  members.map(it => (sightings[it].minute, it)).min() else panic("a cat has a sighting")
}

// A camera that saw both comes before two that stand in one place.
fn closest_cameras(sightings: [Sighting], one: [Size], other: [Size]) -> (Camera, Camera) {
  (a, b) = one.flat_map(a => other.map(b => (a, b))).min_by(((a, b)) => {
    (ours, theirs) = (sightings[a].camera, sightings[b].camera)
    (squared_meters(ours, theirs), ours != theirs)
  }) else panic("a cat has a sighting")

  (sightings[a].camera, sightings[b].camera)
}
