import ./casebook { Answer }
import ./helpers { casebook_of, different, outlook_of, same, seen }

const day = 24 * 60

fn tabby(nicknames: Str, minute: Int, east: Int = 0) -> Sighting {
  seen(nicknames, east: east, minute: minute, markings: ["tabby"])
}

fn found(sightings: [Sighting], answers: [Answer] = []) -> List<List<Size>> {
  outlook_of(casebook_of(sightings, answers)).lookalikes
}

fn resident(nicknames: Str) -> List<Sighting> { List.filled_by(3, n => tabby(nicknames, n * day)) }

test "two cats are only lookalikes if one is a stray" {
  expect found(resident("a/x") + resident("b/y")) == [[], []]
  expect found(resident("a/x") + resident("b/y") + [tabby("c/z", 0)]) == [[2], [2], [0, 1]]
}

test "a stray goes by calendar dates, and not by its sightings or the time between them" {
  two_dates = [0, 1, day - 1, 90 * day].map(minute => tabby("b/y", minute))
  three_dates = [day - 1, day, 2 * day].map(minute => tabby("b/y", minute))
  expect found(resident("a/x") + two_dates) == [[1], [0]]
  expect found(resident("a/x") + three_dates) == [[], []]
}

test "a marking counts whichever of a cat's sightings it was noted on" {
  black = [seen("a/x", markings: ["black"]), seen("a/x"), seen("a/x"), seen("a/x")]
  expect found(black + [tabby("b/y", 0), seen("c/z"), seen("d/w")]) == [[], [], [], []]
  expect found(black + [tabby("a/x", 0), tabby("b/y", 0)]) == [[1], [0]]
}

test "a cat has no lookalikes while it has a question, even one about a third cat" {
  sightings = [tabby("a/x", 0), tabby("a/y", 0), tabby("b/z", 0)]
  expect found(sightings) == [[], [], []]
  expect found(sightings, [different(0, 1)]) == [[2], [2], [0, 1]]
}

test "an answer or a journey between any of their sightings keeps two cats from being lookalikes" {
  sightings = [tabby("a/x", 0), tabby("a/x", day), tabby("b/y", 2 * day)]
  expect found(sightings, [different(2, 1)]) == [[], []]
  expect found(sightings + [tabby("b/y", day + 5, east: 2000)]) == [[], []]
}

test "an unassigned sighting is nobody's lookalike" {
  expect found([tabby("a/x", 0), tabby("/", 0)]) == [[]]
}

test "lookalikes leave the range alone, but it isn't agreed until they're answered" {
  sightings = [tabby("a/x", 0), tabby("b/y", 0), tabby("c/z", 0)]
  outlook = outlook_of(casebook_of(sightings))
  expect outlook.count.label() == "3" and outlook.questions.is_empty()
  expect outlook.pairs_to_check() == 3 and not outlook.is_agreed()
  expect outlook_of(casebook_of(sightings, [same(0, 1), different(1, 2)])).is_agreed()
}
