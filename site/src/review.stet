// Works out which sightings go together, from the journeys, the volunteers and the ranger's
// answers.
import ./casebook { Casebook }
import ./chain { Link, is_unbroken }
import ./grouping { Conflict, Grouping }
import ./journey { is_out_of_reach, is_too_fast }
import ./survey { Sighting, Volunteer }

// The page only ever shows a Review, so these claims hold for all that it shows.
pub type Review { pub readonly casebook: Casebook, pub readonly grouping: Grouping }
  claim @grouping.labels.size == @casebook.survey.sightings.size
  claim keeps_journeys(@casebook, @grouping)
  claim keeps_answers(@casebook, @grouping, @casebook.answers.size)
  claim invents_nothing(@casebook, @grouping)

// Every pair of sightings whose journey is too fast is kept apart.
pub spec fn keeps_journeys(casebook: Casebook, grouping: Grouping) -> Bool {
  lists_journeys(casebook, grouping.aparts, casebook.survey.sightings.size)
}

spec fn lists_journeys(casebook: Casebook, links: [Link], count: Size) -> Bool {
  every to in 0..count {
    every from in 0..to { lists_journey(casebook, links, from, to) }
  }
}

spec fn lists_journey(casebook: Casebook, links: [Link], from: Size, to: Size) -> Bool {
  sightings = casebook.survey.sightings
  if is_out_of_reach(sightings[from], sightings[to], casebook.top_speed) {
    links.has(Link { from, to, reason: :too_fast })
  } else {
    true
  }
}

// Each of the first so many answers is in force.
pub spec fn keeps_answers(casebook: Casebook, grouping: Grouping, count: Size) -> Bool {
  every n, answer in casebook.answers[..count] {
    link = Link { from: answer.a, to: answer.b, reason: :answer(n) }
    if answer.verdict is :same { grouping.joins.has(link) } else { grouping.aparts.has(link) }
  }
}

spec fn invents_nothing(casebook: Casebook, grouping: Grouping) -> Bool {
  (every link in grouping.joins { says_same(casebook, link) })
    and (every link in grouping.aparts { says_different(casebook, link) })
}

// The link's reason is true: both volunteers did join these two, or that answer did.
pub spec fn says_same(casebook: Casebook, link: Link) -> Bool {
  a = casebook.survey.sightings.get(link.from) else return false
  b = casebook.survey.sightings.get(link.to) else return false
  match link.reason {
    :both_volunteers => Volunteer.first.joins(a, b) and Volunteer.second.joins(a, b)
    :answer(n) => casebook.answers.get(n) is some(answer)
      and answer.verdict is :same
      and answer.is_about(link.from, link.to)
    :too_fast => false
  }
}

spec fn says_different(casebook: Casebook, link: Link) -> Bool {
  a = casebook.survey.sightings.get(link.from) else return false
  b = casebook.survey.sightings.get(link.to) else return false
  match link.reason {
    :both_volunteers => false
    :answer(n) => casebook.answers.get(n) is some(answer)
      and answer.verdict is :different
      and answer.is_about(link.from, link.to)
    :too_fast => is_out_of_reach(a, b, casebook.top_speed)
  }
}

// Two sightings really are different cats, and every step from one to the other really is a join.
spec fn is_contradiction(casebook: Casebook, conflict: Conflict) -> Bool {
  says_different(casebook, conflict.apart)
    and is_unbroken(conflict.chain, conflict.apart.from, conflict.apart.to)
    and every step in conflict.chain { says_same(casebook, step) }
}

// Fails if the casebook contradicts itself. The latest answer comes last, so it's the one refused.
pub fn Review.of(casebook: Casebook) -> Review fails Conflict {
  claim if succeeds { identical(result.casebook, casebook) }
  claim if fails conflict { is_contradiction(casebook, conflict) }

  var grouping = Grouping(casebook.survey.sightings.size)
  too_fast = impossible_journeys(casebook)

  // Each join is checked against every pair that's apart, so it's far quicker to join first.
  for link in agreements(casebook, too_fast) {
    invariant invents_nothing(casebook, grouping) and grouping.aparts.is_empty()

    grouping.join(link)
  }

  for at, link in too_fast {
    invariant invents_nothing(casebook, grouping) and grouping.aparts == too_fast[..at]

    grouping.separate(link)
  }

  for n, answer in casebook.answers {
    invariant invents_nothing(casebook, grouping) and keeps_journeys(casebook, grouping)
    invariant keeps_answers(casebook, grouping, n)

    link = Link { from: answer.a, to: answer.b, reason: :answer(n) }
    if answer.verdict is :same { grouping.join(link) } else { grouping.separate(link) }
  }

  Review { casebook, grouping }
}

fn impossible_journeys(casebook: Casebook) -> List<Link> {
  claim every link in result { says_different(casebook, link) }
  claim lists_journeys(casebook, result, casebook.survey.sightings.size)

  sightings = casebook.survey.sightings
  var links = List<Link>()
  for to in 0..sightings.size {
    for from in 0..to {
      invariant lists_journeys(casebook, links, to)
      invariant every earlier in 0..from { lists_journey(casebook, links, earlier, to) }

      if is_too_fast(sightings[from], sightings[to], casebook.top_speed) {
        links.push(Link { from, to, reason: :too_fast })
      }
    }
  }

  links
}

fn both_join(a: Sighting, b: Sighting) -> Bool {
  Volunteer.first.joins(a, b) and Volunteer.second.joins(a, b)
}

// Joins each sighting to the first one that both volunteers put it with. If they agreed on an
// impossible journey, nothing says which end of it is the stranger, so both ends are left out.
fn agreements(casebook: Casebook, too_fast: [Link]) -> List<Link> {
  claim every link in result { says_same(casebook, link) }

  sightings = casebook.survey.sightings
  var is_trusted = casebook.standings.map(standing => standing is :as_sorted)
  for link in too_fast {
    if both_join(sightings[link.from], sightings[link.to]) {
      (is_trusted[link.from], is_trusted[link.to]) = (false, false)
    }
  }

  var links = List<Link>()
  for to in 0..sightings.size {
    if not is_trusted[to] { continue }
    for from in 0..to {
      if is_trusted[from] and both_join(sightings[from], sightings[to]) {
        links.push(Link { from, to, reason: :both_volunteers })
        break
      }
    }
  }

  links
}
