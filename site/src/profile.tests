import ./casebook { Answer }
import ./helpers { review_of, same, seen }

fn profiles(sightings: [Sighting], answers: [Answer] = []) -> List<Profile> {
  review = review_of(sightings, answers)
  profiles_of(review.casebook, Catalog.of(review))
}

test "a cat goes by what each volunteer called it most often" {
  sightings = [seen("a/x"), seen("a/y"), seen("a/y"), seen("/z"), seen("/"), seen("/")]
  expect profiles(sightings, [same(0, 1), same(4, 5)]).map(it => it.name)
    == ["a / y", "z", "Unnamed"]
}

test "cats that would share a name are told apart by their first sightings" {
  expect profiles([seen("a/x"), seen("a/x", east: 9000)]).map(it => it.name)
    == ["a / x (S0)", "a / x (S1)"]
}

test "a cat can't pass for the sightings that belong to none" {
  expect profiles([seen("Unassigned/"), seen("/")]).map(it => it.name) == ["Unassigned (S0)"]
}

test "markings are counted over all of a cat's sightings" {
  first = Sighting { ..seen("a/x"), markings: ["white bib", "black"] }
  second = Sighting { ..seen("a/x"), markings: ["black"] }
  expect profiles([first, second])[0].markings()
    == [Tally { word: "black", count: 2 }, Tally { word: "white bib", count: 1 }]
}
