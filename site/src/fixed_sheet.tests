// Correcting a clock has to give what fixing the sheet would, down to the order of every list. The
// fixed sheet has no corrections, so it goes through none of their code.
import csv
import random
import test_tabs { BrowserTab, css, open_tab }
import ./casebook { Answer, Casebook, Verdict }
import ./catalog { Catalog }
import ./helpers { casebook_of, outlook_of, seen, with_correction }
import ./lineup { candidates_of, lineups_of }
import ./matching { clusters_of }
import ./naming { name_cat }
import ./profile { profiles_of }
import ./reports
import ./review { Review }
import ./sample
import ./steps { correct, last_download, on_a_sheet, open_file, say }
import ./strands { Column }
import ./survey { Survey }
import ./when

const size = 12

// With so few times, many of them tie.
fn any_casebook(edit rng: random.Rng) -> Casebook {
  sightings = List.filled_by(
    size,
    _ => seen(
      "{["a", "b", "c", ""][rng.below(4)]}/{["x", "y", "z", ""][rng.below(4)]}",
      east: rng.below(3) * 1500,
      minute: (1 + rng.below(3)) * 1440 + rng.below(5) * 20,
      markings: ["bib", "black", "socks"].filter(_ => rng.below(2) == 0).map(it => Text(it)),
    ),
  )

  casebook_of(sightings.sorted_by(it => it.minute))
}

fn fixed_by_hand(casebook: Casebook, behind: [Int]) -> Casebook {
  var sightings = copy casebook.survey.sightings
  for edit it in sightings { it.minute += behind[it.camera.east / 1500] }
  Casebook(Survey { ..casebook.survey, sightings: sightings.sorted_by(it => it.minute) })
}

fn ids(casebook: Casebook, positions: [Size]) -> Text {
  positions.map(it => casebook.survey.sightings[it].id).join(" ")
}

// All that follows from the casebook, with each sighting's id in place of its position.
fn findings(casebook: Casebook) -> List<Text> {
  (review, outlook, survey) = (Review.of(casebook), outlook_of(casebook), casebook.corrected())
  catalog = Catalog.of(review)
  profiles = profiles_of(casebook, catalog)
  var lines: List<Text> = [outlook.count.label(), reports.cats_sheet(survey, profiles, outlook)]
  lines += (catalog.cats + [catalog.unassigned]).map(cat => ids(casebook, cat))
  lines += review.grouping.aparts.map(it => ids(casebook, [it.from, it.to]))
  lines += outlook.questions.map(it => ids(casebook, [it.a, it.b]))
  for lineup in lineups_of(survey.sightings, catalog, outlook) {
    candidates = candidates_of(survey.sightings, catalog, outlook, lineup.cat)
    lines += candidates.map(it => "{ids(casebook, [it.ours, it.theirs])} {it.shared.join(" ")}")
  }

  for cluster in clusters_of(survey, casebook.in_time_order()) {
    ends = Column.of(cluster, :first).ends.map(it => "{it}")
    lines.push("{ids(casebook, cluster.members)} {ends.join(" ")}")
  }

  lines
}

test "corrected clocks give the cats, journeys, questions and lineups of a fixed sheet" (
  seed: u16,
) {
  var rng = random.new(seed), corrected = any_casebook(edit rng)
  behind = List.filled_by(3, _ => [-1440, -60, -20, 0, 0, 20, 60, 1440][rng.below(8)])
  var fixed = fixed_by_hand(corrected, behind)
  for place, minutes in behind {
    corrected = with_correction(corrected, "{place * 1500},0", minutes)
  }

  loop {
    expect findings(corrected) == findings(fixed)
    verdict = Verdict.all[rng.below(2)]
    _ = answer_the_first(edit corrected, verdict)
    if not answer_the_first(edit fixed, verdict) { return }
  }
}

fn answer_the_first(edit casebook: Casebook, verdict: Verdict) -> Bool {
  question = outlook_of(casebook).questions.first() else return false
  casebook.answer(Answer { a: question.a, b: question.b, verdict })
  name_cat(edit casebook, [question.b], "Cat {casebook.answers.size}")
  true
}

// What each screen shows, apart from the corrections themselves and the sheet's times.
fn readings(tab: BrowserTab) -> List<Text> {
  tab.click("Questions")
  say(tab, "Same cat")
  var readings = List<Text>()
  for screen in ["Questions", "Lineups", "Answers", "Catalog"] {
    tab.click(screen)
    readings.push(tab.screen())
  }

  tab.click("Download the sightings")
  readings += csv.rows(last_download(tab), ',').map(row => row[..6].join(","))
  tab.click("Volunteers")
  readings += tab.texts(css(".cluster, .journeys li"))
  tab.click("Sightings")
  readings += tab.texts(css("tbody td:not(:nth-child(2))"))
  tab.click("Compare any two")
  readings += tab.texts(css(".compare .stamp"))
  tab.type("Left sighting", "black")
  readings + tab.texts(css("[role=option]"))
}

test "every screen reads as it would with a fixed sheet" with test_tabs {
  set_time_limit(120s)
  behind = Map.of([("Old Quarry", -1440), ("Lighthouse", -40), ("Trig Point", 1440)], it => it)
  var rows = csv.rows(sample.text, ',')
  for edit row in rows[1..] {
    minute = when.read(row[4]) else panic("the sample has times")
    row[4] = when.in_full(minute + (behind.get(row[1]) else 0))
  }

  corrected = on_a_sheet(sample.text)
  for camera, minutes in behind {
    correct(corrected, camera, "{minutes.abs()}", if minutes > 0 { "behind" } else { "ahead" })
  }

  expect corrected.is_visible("S42 at Lighthouse to S41 at Fence Line")
  fixed = open_tab("/", browser: "office")
  open_file(fixed, "survey.csv", rows.map(row => row.join(",")).join("\n"))
  expect readings(corrected) == readings(fixed)
}
