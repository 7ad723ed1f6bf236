// The lemmas behind the claims of review.stet.
part of review

proof fn agreed_are_together(casebook: Casebook, grouping: Grouping, count: Size) {
  require count <= grouping.labels.size == casebook.survey.sightings.size
  require lists_agreements(casebook, grouping.joins, count)
  claim every b in 0..count {
    every a in 0..b {
      if are_agreed(casebook, a, b) { grouping.labels[a] == grouping.labels[b] }
    }
  }

  if count > 0 { agreed_are_together(casebook, grouping, count - 1) }
}

proof fn has_no_contradiction(review: Review) {
  claim is_consistent(review.casebook)

  prove every conflict: Conflict { not is_contradiction(review.casebook, conflict) } by {
    is_no_contradiction(review, conflict)
  }
}

proof fn is_no_contradiction(review: Review, conflict: Conflict) {
  claim not is_contradiction(review.casebook, conflict)

  (labels, chain) = (review.grouping.labels, conflict.chain)
  if is_contradiction(review.casebook, conflict) {
    prove labels[conflict.apart.from] != labels[conflict.apart.to]
    prove every step in chain { labels[step.from] == labels[step.to] }
    prove every i in 0..chain.size { labels[conflict.apart.from] == labels[chain[i].to] }
  }
}

proof fn volunteers_alone_never_contradict(casebook: Casebook) {
  claim if casebook.answers.is_empty() { is_consistent(casebook) }

  prove every conflict: Conflict {
    if casebook.answers.is_empty() { not is_contradiction(casebook, conflict) }
  } by {
    agreements_are_no_contradiction(casebook, conflict)
  }
}

proof fn agreements_are_no_contradiction(casebook: Casebook, conflict: Conflict) {
  require casebook.answers.is_empty()
  claim not is_contradiction(casebook, conflict)

  chain = conflict.chain
  if is_contradiction(casebook, conflict) {
    prove every i in 0..chain.size { are_agreed(casebook, conflict.apart.from, chain[i].to) }
  }
}
