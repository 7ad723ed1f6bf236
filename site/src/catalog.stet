// The cats as the review has them so far, and the sightings that belong to none.
import ./chain { are_connected }
import ./review { Review, are_agreed, is_impossible }

// Each cat is a list of the positions of its sightings. The earliest sighting comes first, and so
// does the cat that was seen first.
pub type Catalog {
  pub readonly cats: List<List<Size>>,
  pub readonly unassigned: List<Size>,
  index: List<Size?>,
}
  claim is_index_of(@cats, @index)

// The index has the position of each sighting's cat, so that `cat_of` needn't search for it.
spec fn is_index_of(cats: [List<Size>], index: [Size?]) -> Bool {
  (every sighting, entry in index {
    if entry is some(found) { found < cats.size and cats[found].has(sighting) }
  })
    and every cat in cats {
      every sighting in cat { sighting < index.size and index[sighting] is not none }
    }
}

pub fn Catalog.of(review: Review) -> Catalog {
  spec casebook = review.casebook
  spec sightings = casebook.survey.sightings

  // Every sighting is listed exactly once: under one cat, or as unassigned.
  claim every sighting in 0..sightings.size {
    if casebook.is_assigned(sighting) {
      result.cats.sum(cat => cat.count_of(sighting)) == 1
        and result.unassigned.count_of(sighting) == 0
    } else {
      result.cats.sum(cat => cat.count_of(sighting)) == 0
        and result.unassigned.count_of(sighting) == 1
    }
  }

  claim every cat in result.cats { not cat.is_empty() }

  // Sightings that were called different never share a cat, and those called the same always do.
  claim every answer in casebook.answers {
    (answer.verdict is :same) == any cat in result.cats { cat.has(answer.a) and cat.has(answer.b) }
  }

  // What both volunteers joined shares a cat, for as long as their agreement stands.
  claim every b in 0..sightings.size {
    every a in 0..b {
      if are_agreed(casebook, a, b) {
        any cat in result.cats { cat.has(a) and cat.has(b) }
      }
    }
  }

  // Nothing but a chain of joins ever puts two sightings in one cat.
  claim every cat in result.cats {
    every a in cat {
      every b in cat { are_connected(review.grouping.joins, a, b) }
    }
  }

  // A sighting that's unassigned is joined to nothing, so it can't hold a cat together.
  claim every link in review.grouping.joins {
    not result.unassigned.has(link.from) and not result.unassigned.has(link.to)
  }

  // No cat has to travel too fast.
  claim every cat in result.cats {
    every a in cat {
      every b in cat { not is_impossible(casebook, a, b) }
    }
  }

  labels = review.grouping.labels
  var cats = List<List<Size>>(), unassigned = List<Size>()
  order = review.casebook.in_time_order()
  for at, sighting in order {
    invariant every cat in cats {
      not cat.is_empty()
        and every member in cat { order[..at].has(member) and labels[member] == labels[cat[0]] }
    }

    invariant every later in 0..cats.size {
      every earlier in 0..later { labels[cats[earlier][0]] != labels[cats[later][0]] }
    }

    invariant every other in 0..labels.size {
      cats.sum(cat => cat.count_of(other))
        == if casebook.is_assigned(other) { order[..at].count_of(other) } else { 0 }
    }

    invariant every other in 0..labels.size {
      unassigned.count_of(other)
        == if casebook.is_assigned(other) { 0 } else { order[..at].count_of(other) }
    }

    invariant every other in order[..at] {
      if casebook.is_assigned(other) {
        any cat in cats { cat.has(other) }
      }
    }

    if not review.casebook.is_assigned(sighting) {
      unassigned.push(sighting)
    } else if cats.find_where(cat => labels[cat[0]] == labels[sighting]) is some(found) {
      cats[found].push(sighting)
    } else {
      cats.push([sighting])
    }
  }

  prove every sighting in 0..labels.size { order.has(sighting) }
  prove every a in 0..labels.size {
    every b in 0..labels.size {
      if casebook.is_assigned(a) and casebook.is_assigned(b) and labels[a] == labels[b] {
        any cat in cats { cat.has(a) and cat.has(b) }
      }
    }
  }

  prove every a in 0..labels.size {
    every b in 0..labels.size {
      if labels[a] == labels[b] { not is_impossible(casebook, a, b) }
    }
  }

  Catalog { index: index_of(cats, labels.size), cats, unassigned }
}

fn index_of(cats: [List<Size>], sightings: Size) -> List<Size?> {
  claim is_index_of(cats, result)

  var index = List<Size?>.filled(sightings, none)
  for position, cat in cats {
    for sighting in cat { index[sighting] = position }
  }

  index
}

// The position of the cat that a sighting belongs to.
pub fn Catalog.cat_of(self, sighting: Size) -> Size? {
  claim if result is some(found) {
    @cats[found].has(sighting)
  } else {
    every cat in @cats { not cat.has(sighting) }
  }

  try @index.get(sighting)
}
