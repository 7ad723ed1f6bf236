// Links between sightings, and the chains that they make. A sighting is known here by its position
// in the survey.

// Why two sightings are joined, or kept apart. An answer is known by its position among the
// ranger's answers.
pub type Reason = both_volunteers | answer(Size) | too_fast

pub data Link { from: Size, to: Size, reason: Reason }

pub fn Link.reversed(self) -> Link {
  claim result.from == @to and result.to == @from and result.reason == @reason

  Link { from: @to, to: @from, reason: @reason }
}

// Whether the links lead from one sighting to the other. They do if they already did without the
// last link, or if that one bridges the gap.
pub spec fn are_connected(links: [Link], a: Size, b: Size) -> Bool {
  last = links.last() else return a == b
  earlier = links[..links.size - 1]
  are_connected(earlier, a, b)
    or (are_connected(earlier, a, last.from) and are_connected(earlier, last.to, b))
    or (are_connected(earlier, a, last.to) and are_connected(earlier, last.from, b))
}

// The steps go from one sighting to the other with no gap.
pub spec fn is_unbroken(steps: [Link], from: Size, to: Size) -> Bool {
  if steps.is_empty() { return from == to }
  steps[0].from == from
    and steps[steps.size - 1].to == to
    and every i in 1..steps.size { steps[i - 1].to == steps[i].from }
}

// Each step of a chain is one of the links, taken in either direction.
pub spec fn is_chain(chain: [Link], links: [Link], from: Size, to: Size) -> Bool {
  is_unbroken(chain, from, to)
    and every step in chain { links.has(step) or links.has(step.reversed()) }
}

// Spreads out from one sighting along the links, and returns the chain that reaches the other.
pub fn find_chain(links: [Link], from: Size, to: Size) -> List<Link>? {
  claim if result is some(chain) { is_chain(chain, links, from, to) }
  claim if are_connected(links, from, to) { result is not none }

  var chains = Map<Size, List<Link>>()
  chains[from] = []
  loop {
    invariant chains.has(from)
    invariant every end, chain in chains { is_chain(chain, links, from, end) }

    link = links.first_where(link => chains.has(link.from) != chains.has(link.to)) else break
    step = if chains.has(link.from) { link } else { link.reversed() }
    chains[step.to] = chains[step.from] + [step]
  }

  proof no_chain_leaves(links, chains, from, to)
  chains.get(to)
}

// If no link leads out of what has been reached, then no chain does.
proof fn no_chain_leaves(links: [Link], reached: Map<Size, List<Link>>, a: Size, b: Size) {
  require every link in links { reached.has(link.from) == reached.has(link.to) }
  claim if are_connected(links, a, b) { reached.has(a) == reached.has(b) }
}
