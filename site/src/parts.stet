// Works out a count by searching each part of the tangle, within limits on the work.
import ./catalog { Catalog }
import ./count { Count, respects_floor }
import ./disputes { Disputes }
import ./fewest { Search }
import ./review { Review }
import ./tangle { Tangle }

// These limits on a tangle's searches keep the page quick, however badly the volunteers disagree.
// Tests lower them, to run out of work in a survey that's small enough to check.
pub data WorkLimits {
  count: Int = 400_000,
  forecast: Int = 40_000,
  all_forecasts: Int = 2_000_000,
  all_marks: Int = 1_000_000,
}

// Some of the catalog's cats, which open questions connect, and the fewest that they could be.
pub data Part { cats: List<Size>, tangle: Tangle, fewest: Int, is_exact: Bool }

pub fn parts_of(whole: Tangle, limits: WorkLimits) -> List<Part> {
  claim result.sum(part => part.cats.size) == whole.size()
  claim result.all(part => part.is_exact) == no_search_gave_up()

  whole.parts().map(cats => {
    tangle = whole.among(cats)
    var search = Search(limits.count)
    fewest = search.fewest(tangle)
    Part { cats, tangle, fewest, is_exact: search.is_exact }
  })
}

pub fn count_of_parts(parts: [Part]) -> Count {
  Count {
    fewest: parts.sum(part => part.fewest),
    most: parts.sum(part => part.cats.size),
    is_exact: parts.all(part => part.is_exact),
  }
}

pub fn count_of_review(review: Review, limits: WorkLimits = WorkLimits {}) -> Count {
  claim respects_floor(result, review.casebook)
  claim result.is_exact == no_search_gave_up()

  parts = parts_of(Disputes.of(review, Catalog.of(review)).tangle, limits)
  count_of_parts(parts).held_up(review.casebook)
}

spec fn no_search_gave_up() -> Bool {
  every Search.fewest(search, _) returned _ { search.is_exact }
}

// Raises the count's lower end to what it would be if an answer left the part as `after`.
pub fn Part.forecast(self, edit count: Count, after: Tangle, work: Int, edit work_left: Int) {
  claim count.fewest >= old count.fewest and count.most == old count.most
  claim count.is_exact == (old count.is_exact and no_search_gave_up())

  var search = Search(work)
  count.fewest += max(search.fewest(after) - @fewest, 0)
  count.is_exact = count.is_exact and search.is_exact
  work_left -= work - search.work_left
}
