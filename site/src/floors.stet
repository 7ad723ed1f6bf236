// Saves a floor under an answer, and reads it back. A floor can't be checked by searching again, so
// it has a seal: a checksum of its figure and of all that it depends on. If any of that changes,
// even by hand, the floor lapses.
//
// Saved reviews have these seals in them, so a change to how one is worked out would make their
// floors lapse too. tangled.tests and worked_review.tests have seals that earlier versions made.
import json
import xxh
import ./casebook { Answer, Casebook, Floor }

// The lower end that the last answer left, unless something has changed since.
pub fn floor_of(casebook: Casebook) -> Int? {
  floor = try casebook.floors.get(casebook.answers.size)
  is_sealed = floor.seal == seal_on(floor.fewest, checksum_of(casebook))
    or floor.seal == seal_before_lineups(floor.fewest, casebook)
  if is_sealed { floor.fewest } else { none }
}

pub fn set_floor(edit casebook: Casebook, fewest: Int) {
  claim floor_of(casebook) == fewest
  claim identical(casebook, Casebook { ..old casebook, floors: casebook.floors })

  floor = Floor { fewest, seal: seal_on(fewest, checksum_of(casebook)) }
  casebook.floors[casebook.answers.size] = floor
}

// Adds the answers after the others. The first ones leave these floors, and the rest leave none.
pub fn add_answers(edit casebook: Casebook, answers: [Answer], floors: [Int]) {
  require answers.all(it => it.a < casebook.standings.size and it.b < casebook.standings.size)
  claim identical(casebook, Casebook {
    ..old casebook,
    answers: casebook.answers,
    floors: casebook.floors,
  })

  claim casebook.answers == old casebook.answers + answers
  claim every i in 0..min(answers.size, floors.size) {
    floor_of(casebook.up_to(old casebook.answers.size + i + 1)) == floors[i]
  }

  (earlier, start) = (casebook.answers.size, checksum_before_answers(casebook))
  var checksum = carried_through(start, casebook.answers)
  casebook.answers += answers
  for i in 0..min(answers.size, floors.size) {
    invariant checksum == carried_over_all(start, casebook.answers[..earlier + i])
    invariant every done in 0..i {
      casebook.floors.get(earlier + done + 1) == Floor {
        fewest: floors[done],
        seal: seal_on(
          floors[done],
          carried_over_all(start, casebook.answers[..earlier + done + 1]),
        ),
      }
    }

    checksum = carried_over(checksum, answers[i])
    casebook.floors[earlier + i + 1] = Floor {
      fewest: floors[i],
      seal: seal_on(floors[i], checksum),
    }
  }
}

fn seal_on(fewest: Int, checksum: u32) -> u32 { xxh.xxh32("{fewest}", seed: checksum) }

// Reviews that were saved before there were lineups have this seal.
fn seal_before_lineups(fewest: Int, casebook: Casebook) -> u32 {
  xxh.xxh32("[{fewest},{sealed_text(casebook, casebook.answers)}]")
}

// This covers all that a floor depends on. The answers come last, one by one, so that a lineup's
// floors don't each have to go through the whole survey.
fn checksum_of(casebook: Casebook) -> u32 {
  carried_through(checksum_before_answers(casebook), casebook.answers)
}

fn checksum_before_answers(casebook: Casebook) -> u32 { xxh.xxh32(sealed_text(casebook, [])) }

// The first seals were made from a casebook's JSON with its names and floors emptied, so the text
// still has to end as that did. Corrections came later, and count by way of the survey's times.
const sealed_ending = `"names":[],"floors":[]`

fn sealed_text(casebook: Casebook, answers: [Answer]) -> Text {
  fields = [
    "\"survey\":{json.encode(casebook.corrected())}",
    "\"top_speed\":{casebook.top_speed}",
    "\"standings\":{json.encode(casebook.standings)}",
    "\"answers\":{json.encode(answers.list())}",
    sealed_ending,
  ]
  "\{{fields.join(",")}}"
}

fn carried_through(start: u32, answers: [Answer]) -> u32 {
  claim result == carried_over_all(start, answers)

  var checksum = start
  for answer in answers { checksum = carried_over(checksum, answer) }

  checksum
}

spec fn carried_over_all(start: u32, answers: [Answer]) -> u32 {
  last = answers.last() else return start
  carried_over(carried_over_all(start, answers[..answers.size - 1]), last)
}

fn carried_over(checksum: u32, answer: Answer) -> u32 {
  xxh.xxh32("{answer.a} {answer.b} {answer.verdict.name}", seed: checksum)
}
