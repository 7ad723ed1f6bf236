// Finds the fewest cats that a tangle could turn out to be, by trying both answers to its
// questions.
//
// That's as hard as coloring a graph, so a search has a limit on its work. One that reaches the
// limit gives a number that may be too low, but is never too high.
import ./tangle { Tangle }

// Work is counted in the pairs of groups that are looked at.
pub type Search { pub readonly work_left: Int, pub readonly is_exact: Bool = true }

pub fn Search.new(work: Int) -> Search { Search { work_left: work } }

pub fn Search.fewest(edit self, tangle: Tangle) -> Int { @fewest_up_to(tangle, tangle.size()) }

// The search stops once it knows that the answer is at least `limit`, and returns that.
fn Search.fewest_up_to(edit self, tangle: Tangle, limit: Int) -> Int {
  @work_left -= tangle.size() * tangle.size()
  parts = tangle.parts().map(part => tangle.among(part))
  lower_bounds = parts.map(part => count_mutually_apart(part))
  var total = lower_bounds.sum()
  for i, part in parts {
    if total >= limit { break }
    others = total - lower_bounds[i]
    total = others + @fewest_in_part(part, lower_bounds[i], limit - others)
  }

  min(total, limit)
}

// Open pairs connect the whole of `part`, and it's known to be at least `lower_bound` cats.
fn Search.fewest_in_part(edit self, part: Tangle, lower_bound: Int, limit: Int) -> Int {
  // If no two groups are apart, every answer could be "same".
  if lower_bound == 1 { return 1 }
  if @work_left <= 0 {
    @is_exact = false
    return lower_bound
  }

  kept = @without_followers(part)
  if kept.size < part.size() {
    return max(lower_bound, @fewest_up_to(part.among(kept), limit))
  }

  (a, b) = open_pair(part)
  if_same = @fewest_up_to(part.merged(a, b), limit)
  if if_same <= lower_bound { return lower_bound }
  max(lower_bound, @fewest_up_to(part.separated(a, b), if_same))
}

// A follower is a group that makes no difference to the fewest cats: no cat needs it as a link, and
// it can always go with one of its neighbors. Most sightings that a volunteer left unnamed are
// followers, so leaving them out saves trying every way to place them.
fn Search.without_followers(edit self, part: Tangle) -> List<Size> {
  var kept = part.most_constrained(), checked = List<Size>()
  for group in kept.reversed() {
    if @work_left <= 0 { break }
    neighbors = kept.filter(other => part.relation(group, other) is :open)

    // The groups of one nickname have the same neighbors, which only need checking once.
    if not checked.any(it => neighbors.all(other => part.relation(it, other) is :open)) {
      if @may_need_a_link(part, neighbors) { continue }
      checked.push(group)
    }

    strangers = kept.filter(other => part.relation(group, other) is :apart)
    if @has_leader(part, neighbors, strangers) { kept.retain(other => other != group) }
  }

  kept
}

// Whether some two of the groups could only become one cat by way of another.
fn Search.may_need_a_link(edit self, part: Tangle, groups: [Size]) -> Bool {
  for i, group in groups {
    @work_left -= i
    if groups[..i].any(other => part.relation(group, other) is :unrelated) { return true }
  }

  false
}

// Whether one of the neighbors is apart from all the strangers, so that its cat has none of them.
fn Search.has_leader(edit self, part: Tangle, neighbors: [Size], strangers: [Size]) -> Bool {
  for neighbor in neighbors {
    @work_left -= strangers.size
    if strangers.all(stranger => part.relation(neighbor, stranger) is :apart) { return true }
  }

  false
}

// Picks out groups that are all apart from each other. There are at least that many cats.
fn count_mutually_apart(tangle: Tangle) -> Int {
  var picked = List<Size>()
  for group in tangle.most_constrained() {
    if picked.all(other => tangle.relation(group, other) is :apart) { picked.push(group) }
  }

  picked.size
}

// Deciding about the most constrained groups first brings the search to its dead ends soonest.
fn open_pair(part: Tangle) -> (Size, Size) {
  groups = part.most_constrained()
  other = groups.first_where(group => part.relation(groups[0], group) is :open)
  (groups[0], other else panic("open pairs connect a part"))
}
