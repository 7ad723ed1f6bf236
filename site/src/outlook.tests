import ./casebook { Answer, Casebook, Verdict }
import ./helpers { casebook_of, catalog_of, different, outlook_of, same, seen }
import ./survey { Sighting }

fn pairs(outlook: Outlook) -> List<(Size, Size)> { outlook.questions.map(it => (it.a, it.b)) }

test "volunteers who agree leave nothing to ask" {
  outlook = outlook_of(casebook_of([seen("a/x"), seen("b/y"), seen("a/x"), seen("/")]))
  expect outlook.count.label() == "2" and outlook.questions.is_empty()
  expect outlook_of(casebook_of([])).count.label() == "0"
}

test "a question that narrows the count either way comes before one that may not" {
  triangle = [seen("a/x"), seen("a/y"), seen("a/z")]
  outlook = outlook_of(casebook_of(triangle + [seen("b/v"), seen("c/v")], [different(0, 1)]))
  expect outlook.count.label() == "3 to 5"
  expect pairs(outlook) == [(3, 4), (0, 2), (1, 2)]

  // If S2 isn't S0, it could still be S1.
  expect outlook.questions[1].if_different == outlook.count
}

test "between equally useful questions, the one with more sightings comes first" {
  sightings = [seen("a/x"), seen("a/y"), seen("b/v"), seen("c/v"), seen("c/v")]
  outlook = outlook_of(casebook_of(sightings))
  expect pairs(outlook) == [(2, 3), (0, 1)]
  expect outlook.questions[0].at_stake == 3
  expect outlook.questions[0].if_same.label() == "2 to 3"
  expect outlook.questions[0].if_different.label() == "3 to 4"
}

test "a question that follows from earlier answers isn't asked" {
  triangle = [seen("a/x"), seen("a/y"), seen("a/z")]
  outlook = outlook_of(casebook_of(triangle, [different(0, 1), same(1, 2)]))
  expect outlook.count.label() == "2" and outlook.questions.is_empty()
}

test "an impossible journey isn't asked about, and raises the fewest cats" {
  outlook = outlook_of(casebook_of([seen("a/x"), seen("a/y", east: 5000)]))
  expect outlook.count.label() == "2" and outlook.questions.is_empty()
}

test "a question shows the best described sightings that a volunteer joined" {
  clear = Sighting { ..seen("a/y"), markings: ["black", "white bib"] }
  expect pairs(outlook_of(casebook_of([seen("a/x"), seen("a/y"), clear]))) == [(0, 2)]
}

fn after(casebook: Casebook, question: Question, verdict: Verdict) -> Casebook {
  var next = copy casebook
  next.answer(Answer { a: question.a, b: question.b, verdict })
  next
}

// Answers every question both ways, to the end, and returns the counts that are really reached.
// On the way, it checks each count and forecast against those.
fn explore(casebook: Casebook) -> Count {
  outlook = outlook_of(casebook)
  cats = catalog_of(casebook).cats.size
  var reached = Count { fewest: cats, most: cats, is_exact: true }
  if outlook.questions.first() is some(question) {
    if_same = explore(after(casebook, question, :same))
    if_different = explore(after(casebook, question, :different))
    expect (question.if_same, question.if_different) == (if_same, if_different)
    reached = Count {
      fewest: min(if_same.fewest, if_different.fewest),
      most: max(if_same.most, if_different.most),
      is_exact: true,
    }
  }

  expect outlook.count == reached
  reached
}

type Few = Int where 0 <= it <= 3
data Row { first: Few, second: Few, place: Few, hour: Few }

fn sighting_from(row: Row) -> Sighting {
  nicknames = "{["a", "b", "c", ""][row.first]}/{["x", "y", "z", ""][row.second]}"
  seen(nicknames, east: row.place * 2000, minute: row.hour * 60)
}

test "the count is just the range that answering can reach" (rows: [Row; 6]) {
  _ = explore(casebook_of(rows.map(sighting_from)))
}

test "no answer to a question is refused, or widens the count" (
  rows: [Row; 9],
  steps: [(u8, Verdict)],
) {
  var casebook = casebook_of(rows.map(sighting_from))
  for (choice, verdict) in steps {
    before = outlook_of(casebook)
    expect before.questions.is_empty() == (before.count.doubt() == 0)
    if before.questions.is_empty() { return }
    question = before.questions[Int(choice) % before.questions.size]
    casebook = after(casebook, question, verdict)
    now = outlook_of(casebook)
    expect now.count == if verdict is :same { question.if_same } else { question.if_different }
    expect before.count.fewest <= now.count.fewest <= now.count.most <= before.count.most
    expect now.questions.size < before.questions.size
  }
}
