// What the rules' tests share: small surveys, and what follows from them.
import ./answering { with_answer }
import ./casebook { Answer, Casebook }
import ./catalog { Catalog }
import ./clocks { Correction }
import ./count { Count }
import ./marks { with_marks }
import ./outlook { Outlook }
import ./parts { WorkLimits }
import ./past_answers { count_in_row }
import ./review { Review }
import ./survey { Camera, Meters, Minute, PerVolunteer, Sighting, Survey }

// The nicknames are written as "first/second". Unless they're given, the place and the time are
// the same for every sighting.
pub fn seen(
  nicknames: Str,
  east: Meters = 0,
  north: Meters = 0,
  minute: Minute = 0,
  markings: List<Text> = [],
) -> Sighting {
  (first, second) = nicknames.cut('/')
  Sighting {
    id: "",
    camera: Camera { name: "{east},{north}", east, north },
    minute,
    markings,
    nicknames: PerVolunteer { first, second: second else "" },
  }
}

// Numbers the sightings from S0, so that each one's id gives its position.
pub fn survey_of(sightings: [Sighting]) -> Survey {
  Survey {
    title: "Test",
    volunteers: PerVolunteer { first: "Ana", second: "Ben" },
    sightings: List.filled_by(sightings.size, i => Sighting { ..sightings[i], id: "S{i}" }),
  }
}

pub fn same(a: Size, b: Size) -> Answer { Answer { a, b, verdict: :same } }

pub fn different(a: Size, b: Size) -> Answer { Answer { a, b, verdict: :different } }

pub fn casebook_of(sightings: [Sighting], answers: [Answer] = []) -> Casebook {
  var casebook = Casebook(survey_of(sightings))
  for answer in answers { casebook.answer(answer) }
  casebook
}

// The camera of a sighting that's `seen` is named for its place, as in "3000,0".
pub fn with_correction(casebook: Casebook, camera: Str, correction: Correction) -> Casebook {
  var corrected = copy casebook
  expect corrected.correct_clock(camera, correction)
  corrected
}

pub fn review_of(sightings: [Sighting], answers: [Answer] = []) -> Review {
  Review.of(casebook_of(sightings, answers))
}

pub fn catalog_of(casebook: Casebook) -> Catalog { Catalog.of(Review.of(casebook)) }

pub fn outlook_of(casebook: Casebook, limits: WorkLimits = WorkLimits {}) -> Outlook {
  review = Review.of(casebook)
  Outlook.of(review, Catalog.of(review), limits: limits)
}

// What the page proposes when the ranger gives the answer.
pub fn answered(casebook: Casebook, given: Answer, limits: WorkLimits = WorkLimits {}) -> Casebook {
  with_answer(Review.of(casebook), outlook_of(casebook, limits: limits), given)
}

// What the page proposes when the ranger saves a lineup's marks.
pub fn marked(casebook: Casebook, marks: [Answer], limits: WorkLimits = WorkLimits {}) -> Casebook {
  review = Review.of(casebook)
  with_marks(
    review,
    Catalog.of(review),
    outlook_of(casebook, limits: limits),
    marks,
    limits: limits,
  )
}

// The count in each row of the Answers screen, after the one from before any answer.
pub fn rows_of(casebook: Casebook, limits: WorkLimits) -> List<Count> {
  review = Review.of(casebook)
  List.filled_by(casebook.answers.size + 1, n => count_in_row(review, n, limits: limits))
}
