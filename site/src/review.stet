// Works out which sightings go together, from the journeys, the volunteers and the ranger's
// answers.
import ./casebook { Casebook }
import ./chain { Link, is_unbroken }
import ./grouping { Conflict, Grouping }
import ./journey { is_out_of_reach, is_too_fast }
import ./survey { Sighting, Survey, Volunteer }

part proofs/review

// The page only ever shows a Review, so these claims hold for all that it shows.
pub type Review { pub readonly casebook: Casebook, pub readonly grouping: Grouping }
  claim @grouping.labels.size == @casebook.survey.sightings.size
  claim keeps_journeys(@casebook, @grouping)
  claim keeps_answers(@casebook, @grouping, @casebook.answers.size)
  claim keeps_agreements(@casebook, @grouping)
  claim invents_nothing(@casebook, @grouping)

// Every pair of sightings whose journey is too fast is kept apart.
pub spec fn keeps_journeys(casebook: Casebook, grouping: Grouping) -> Bool {
  lists_journeys(casebook, grouping.aparts)
}

spec fn lists_journeys(casebook: Casebook, links: [Link]) -> Bool {
  every a in 0..casebook.survey.sightings.size {
    every b in 0..casebook.survey.sightings.size { lists_journey(casebook, links, a, b) }
  }
}

spec fn lists_journey(casebook: Casebook, links: [Link], a: Size, b: Size) -> Bool {
  if is_impossible(casebook, a, b) {
    links.has(Link { from: a, to: b, reason: :too_fast })
      or links.has(Link { from: b, to: a, reason: :too_fast })
  } else {
    true
  }
}

// By their corrected times, no cat could get from one of these sightings to the other.
pub spec fn is_impossible(casebook: Casebook, a: Size, b: Size) -> Bool {
  is_out_of_reach(casebook.sighting(a), casebook.sighting(b), casebook.top_speed)
}

// Each of the first so many answers is in force.
pub spec fn keeps_answers(casebook: Casebook, grouping: Grouping, count: Size) -> Bool {
  every n, answer in casebook.answers[..count] {
    link = Link { from: answer.a, to: answer.b, reason: :answer(n) }
    if answer.verdict is :same { grouping.joins.has(link) } else { grouping.aparts.has(link) }
  }
}

// What both volunteers joined is together, for as long as their agreement stands.
pub spec fn keeps_agreements(casebook: Casebook, grouping: Grouping) -> Bool {
  every b in 0..casebook.survey.sightings.size {
    every a in 0..b {
      if are_agreed(casebook, a, b) { grouping.labels[a] == grouping.labels[b] }
    }
  }
}

spec fn invents_nothing(casebook: Casebook, grouping: Grouping) -> Bool {
  (every link in grouping.joins { says_same(casebook, link) })
    and (every link in grouping.aparts { says_different(casebook, link) })
}

spec fn have_same_nicknames(a: Sighting, b: Sighting) -> Bool {
  Volunteer.first.joins(a, b) and Volunteer.second.joins(a, b)
}

// The volunteers' word is taken for a sighting, unless the ranger has doubted it or left it
// unassigned, or they agreed on an impossible journey to or from it.
spec fn is_taken_on_trust(casebook: Casebook, position: Size) -> Bool {
  sightings = casebook.survey.sightings
  casebook.standings[position] is :as_sorted and every other in 0..sightings.size {
    not (have_same_nicknames(sightings[position], sightings[other])
      and is_impossible(casebook, position, other))
  }
}

// Both volunteers joined the two sightings, and that agreement still stands.
pub spec fn are_agreed(casebook: Casebook, a: Size, b: Size) -> Bool {
  sightings = casebook.survey.sightings
  a < sightings.size
    and b < sightings.size
    and have_same_nicknames(sightings[a], sightings[b])
    and is_taken_on_trust(casebook, a)
    and is_taken_on_trust(casebook, b)
}

// The link's reason is true: an agreement that stands does join these two, or that answer does.
pub spec fn says_same(casebook: Casebook, link: Link) -> Bool {
  match link.reason {
    :both_volunteers => are_agreed(casebook, link.from, link.to)
    :answer(n) => casebook.answers.get(n) is some(answer)
      and answer.verdict is :same
      and answer.is_about(link.from, link.to)
    :too_fast => false
  }
}

spec fn says_different(casebook: Casebook, link: Link) -> Bool {
  if max(link.from, link.to) >= casebook.survey.sightings.size { return false }
  match link.reason {
    :both_volunteers => false
    :answer(n) => casebook.answers.get(n) is some(answer)
      and answer.verdict is :different
      and answer.is_about(link.from, link.to)
    :too_fast => is_impossible(casebook, link.from, link.to)
  }
}

// Two sightings really are different cats, and every step from one to the other really is a join.
pub spec fn is_contradiction(casebook: Casebook, conflict: Conflict) -> Bool {
  says_different(casebook, conflict.apart)
    and is_unbroken(conflict.chain, conflict.apart.from, conflict.apart.to)
    and every step in conflict.chain { says_same(casebook, step) }
}

// No chain of true joins, however long, leads between two sightings that must be different.
pub spec fn is_consistent(casebook: Casebook) -> Bool {
  every conflict: Conflict { not is_contradiction(casebook, conflict) }
}

// Fails if the casebook contradicts itself. The latest answer comes last, so it's the one refused.
pub fn Review.of(casebook: Casebook) -> Review fails Conflict {
  claim if succeeds { identical(result.casebook, casebook) }
  claim if fails conflict { is_contradiction(casebook, conflict) }
  claim succeeds == is_consistent(casebook)

  // A new survey can always be opened, and a ranger who takes back every answer is never stuck.
  claim if casebook.answers.is_empty() { succeeds }

  proof volunteers_alone_never_contradict(casebook)
  var grouping = Grouping(casebook.survey.sightings.size)
  too_fast = impossible_journeys(casebook)

  // Each join is checked against every pair that's apart, so it's far quicker to join first.
  agreed = agreements(casebook, too_fast)
  for at, link in agreed {
    invariant invents_nothing(casebook, grouping) and grouping.aparts.is_empty()
    invariant grouping.joins == agreed[..at]

    grouping.join(link)
  }

  proof agreed_are_together(casebook, grouping, casebook.survey.sightings.size)
  for at, link in too_fast {
    invariant invents_nothing(casebook, grouping) and grouping.aparts == too_fast[..at]
    invariant keeps_agreements(casebook, grouping)

    grouping.separate(link)
  }

  for n, answer in casebook.answers {
    invariant invents_nothing(casebook, grouping) and keeps_journeys(casebook, grouping)
    invariant keeps_answers(casebook, grouping, n) and keeps_agreements(casebook, grouping)

    link = Link { from: answer.a, to: answer.b, reason: :answer(n) }
    if answer.verdict is :same { grouping.join(link) } else { grouping.separate(link) }
  }

  review = Review { casebook, grouping }
  proof has_no_contradiction(review)
  review
}

// A casebook that has passed review, without its grouping, which is too large to keep for Undo.
pub type Checked { pub readonly casebook: Casebook }
  claim is_consistent(@casebook)

// A survey that the ranger hasn't yet worked on.
pub fn Checked.fresh(take survey: Survey) -> Checked {
  casebook = Casebook(survey)
  proof volunteers_alone_never_contradict(casebook)
  Checked { casebook }
}

pub fn Review.checked(self) -> Checked {
  claim identical(result.casebook, @casebook)

  proof has_no_contradiction(self)
  Checked { casebook: @casebook }
}

pub fn Checked.with_name_order(self, take name_order: List<Size>) -> Checked {
  claim identical(result.casebook, Casebook { ..@casebook, name_order })

  Checked { casebook: Casebook { ..@casebook, name_order } }
}

spec fn lists_just_journeys(casebook: Casebook, links: [Link]) -> Bool {
  lists_journeys(casebook, links)
    and every link in links { link.reason is :too_fast and says_different(casebook, link) }
}

// Each runs from its earlier sighting to its later one.
fn impossible_journeys(casebook: Casebook) -> List<Link> {
  claim lists_just_journeys(casebook, result)

  (sightings, order) = (casebook.corrected().sightings, casebook.in_time_order())
  var links = List<Link>()
  for later, to in order {
    invariant every a in order[..later] {
      every b in order[..later] { lists_journey(casebook, links, a, b) }
    }

    for at, from in order[..later] {
      invariant every a in order[..later] {
        every b in order[..later] { lists_journey(casebook, links, a, b) }
      }

      invariant every a in order[..at] {
        lists_journey(casebook, links, a, to) and lists_journey(casebook, links, to, a)
      }

      if is_too_fast(sightings[from], sightings[to], casebook.top_speed) {
        links.push(Link { from, to, reason: :too_fast })
      }
    }
  }

  links
}

fn both_join(a: Sighting, b: Sighting) -> Bool {
  Volunteer.first.joins(a, b) and Volunteer.second.joins(a, b)
}

// If the volunteers agreed on an impossible journey, nothing says which end of it is the stranger,
// so both ends are left out.
fn trusted_sightings(casebook: Casebook, too_fast: [Link]) -> List<Bool> {
  proved require lists_just_journeys(casebook, too_fast)
  claim result.size == casebook.standings.size
  claim every position, it in result { it == is_taken_on_trust(casebook, position) }

  sightings = casebook.survey.sightings
  var is_trusted = casebook.standings.map(standing => standing is :as_sorted)
  for at, link in too_fast {
    invariant is_trusted.size == sightings.size
    invariant every position, it in is_trusted {
      if it {
        casebook.standings[position] is :as_sorted
      } else {
        not is_taken_on_trust(casebook, position)
      }
    }

    invariant every done in too_fast[..at] {
      if have_same_nicknames(sightings[done.from], sightings[done.to]) {
        not is_trusted[done.from] and not is_trusted[done.to]
      }
    }

    if both_join(sightings[link.from], sightings[link.to]) {
      (is_trusted[link.from], is_trusted[link.to]) = (false, false)
    }
  }

  prove every position, it in is_trusted {
    every other in 0..sightings.size {
      if it and have_same_nicknames(sightings[position], sightings[other]) {
        not is_impossible(casebook, position, other)
      }
    }
  }

  is_trusted
}

// Each of the first so many sightings is linked to the earliest one that it's agreed with, if any.
spec fn lists_agreements(casebook: Casebook, links: [Link], count: Size) -> Bool {
  every to in 0..count {
    every earlier in 0..to {
      if are_agreed(casebook, earlier, to) {
        any from in 0..=earlier {
          are_agreed(casebook, from, to) and links.has(Link { from, to, reason: :both_volunteers })
        }
      }
    }
  }
}

// Joins each trusted sighting to the first one that both volunteers put it with.
fn agreements(casebook: Casebook, too_fast: [Link]) -> List<Link> {
  proved require lists_just_journeys(casebook, too_fast)
  claim every link in result { says_same(casebook, link) }
  claim lists_agreements(casebook, result, casebook.survey.sightings.size)

  sightings = casebook.survey.sightings
  is_trusted = trusted_sightings(casebook, too_fast)
  var links = List<Link>()
  for to in 0..sightings.size {
    invariant lists_agreements(casebook, links, to)

    if not is_trusted[to] { continue }
    for from in 0..to {
      invariant every earlier in 0..from { not are_agreed(casebook, earlier, to) }

      if is_trusted[from] and both_join(sightings[from], sightings[to]) {
        links.push(Link { from, to, reason: :both_volunteers })
        break
      }
    }
  }

  links
}
