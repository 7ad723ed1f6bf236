import ./helpers { review_of, seen }

test "markings are counted over all of a cat's sightings" {
  first = Sighting { ..seen("a/x"), markings: ["white bib", "black"] }
  second = Sighting { ..seen("a/x"), markings: ["black"] }
  review = review_of([first, second])
  expect profiles_of(review.casebook, Catalog.of(review))[0].markings()
    == [Tally { word: "black", count: 2 }, Tally { word: "white bib", count: 1 }]
}
