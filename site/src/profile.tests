import ./casebook { Answer }
import ./helpers { casebook_of, review_of, same, seen }
import ./review { Review }

fn profiles(sightings: [Sighting], answers: [Answer] = []) -> List<Profile> {
  review = review_of(sightings, answers)
  profiles_of(review.casebook, Catalog.of(review))
}

fn names_in(casebook: Casebook) -> List<Text> {
  profiles_of(casebook, Catalog.of(Review.of(casebook))).map(it => it.name)
}

test "a cat goes by what each volunteer called it most often" {
  sightings = [seen("a/x"), seen("a/y"), seen("a/y"), seen("/z"), seen("/"), seen("/")]
  expect profiles(sightings, [same(0, 1), same(4, 5)]).map(it => it.name)
    == ["a / y", "z", "Unnamed"]
}

test "cats that would share a name are told apart by their first sightings" {
  expect profiles([seen("a/x"), seen("a/x", east: 9000)]).map(it => it.name)
    == ["a / x (S0)", "a / x (S1)"]
}

test "a cat can't pass for the sightings that belong to none" {
  expect profiles([seen("Unassigned/"), seen("/")]).map(it => it.name) == ["Unassigned (S0)"]
}

test "a cat can't be given the very name that tells two others apart" {
  var casebook = casebook_of([seen("a/x"), seen("a/x", east: 9000), seen("b/y")])
  casebook.name_cat([2], "a / x (S0)")
  expect Set.of(names_in(casebook)).size == 3
}

const tricky_names: List<Text> = [
  "Tom", "tom", "Tom (S0)", "tom (s1)", "Tom (S0) (S0)", "unassigned", "Unassigned (S1)",
]

// A spreadsheet's filters and counts take no notice of capitals.
test "no two cats' names read alike, and each begins with what the ranger typed" (picks: [u8; 4]) {
  typed = picks.map(pick => tricky_names[Int(pick) % tricky_names.size])
  var casebook = casebook_of([seen("a/"), seen("b/"), seen("c/"), seen("d/")])
  for cat, name in typed { casebook.name_cat([cat], name) }
  names = names_in(casebook)
  expect Set.of((names + [no_cat]).map(name => name.lower_ascii())).size == 5
  for cat, name in typed { expect names[cat].starts_with(name) }
}

test "moving one sighting of a named cat doesn't rename the cat that it joins" {
  var casebook = casebook_of([seen("a/x"), seen("a/x"), seen("b/y"), seen("b/y")])
  casebook.name_cat([0, 1], "Cloud")
  casebook.name_cat([2, 3], "Smoky")
  casebook.set_standing(0, :doubted)
  casebook.answer(same(0, 2))
  expect names_in(casebook) == ["Smoky", "Cloud"]
}

test "markings are counted over all of a cat's sightings" {
  first = Sighting { ..seen("a/x"), markings: ["white bib", "black"] }
  second = Sighting { ..seen("a/x"), markings: ["black"] }
  expect profiles([first, second])[0].markings()
    == [Tally { word: "black", count: 2 }, Tally { word: "white bib", count: 1 }]
}
