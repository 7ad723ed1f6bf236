// All that's still undecided in a review: the count, the open questions and the lookalikes.
import ./catalog { Catalog }
import ./count { Count, respects_floor }
import ./disputes { Disputes }
import ./lookalikes { lookalikes_of }
import ./parts { Part, WorkLimits, count_of_parts, parts_of }
import ./question { Question, follows_from, may_come_before, questions_in }
import ./review { Review }

// `lookalikes` has a list for each of the catalog's cats, with the positions of others.
pub data Outlook {
  count: Count,
  questions: List<Question>,
  lookalikes: List<List<Size>>,
  parts: List<Part>,
}

pub fn Outlook.pairs_to_check(self) -> Int { @lookalikes.sum(others => others.size) / 2 }

// As in "2 pairs of lookalikes to check".
pub fn Outlook.left_to_check(self) -> Text {
  "{@pairs_to_check().with_noun("pair", "pairs")} of lookalikes to check"
}

pub fn Outlook.is_agreed(self) -> Bool {
  claim result == (@questions.is_empty() and every others in @lookalikes { others.is_empty() })

  @questions.is_empty() and @lookalikes.all(others => others.is_empty())
}

pub fn Outlook.of(review: Review, catalog: Catalog, limits: WorkLimits = WorkLimits {}) -> Outlook {
  claim every i in 1..result.questions.size {
    may_come_before(result.questions[i - 1], result.questions[i])
  }

  // These hold even if the work runs out.
  claim result.count.most == catalog.cats.size and respects_floor(result.count, review.casebook)
  claim every question in result.questions { follows_from(result.count, question) }

  disputes = Disputes.of(review, catalog)
  parts = parts_of(disputes.tangle, limits)
  found = count_of_parts(parts)
  count = found.held_up(review.casebook)

  // A forecast builds on what was found, and not on the floor, which may include its rise already.
  var questions = parts
    .flat_map(part => questions_in(part, found, catalog, disputes, limits))
    .map(question => question.at_least(count.fewest))
  questions.sort_by(question => question.rank())
  lookalikes = lookalikes_of(review.casebook.corrected().sightings, catalog, disputes.tangle)
  Outlook { count, questions, lookalikes, parts }
}
