// Sightings that have been joined into groups, and the pairs that have to stay in different ones.
import ./chain { Link, are_connected, find_chain, is_chain }

// Two sightings that are known to be different cats, and the chain that would make them one.
pub data Conflict { apart: Link, chain: List<Link> }

// Sightings are in the same group if they have the same label.
pub type Grouping {
  pub readonly labels: List<Size>,
  pub readonly joins: List<Link>,
  pub readonly aparts: List<Link>,
}
  claim every link in @joins { link.from < @labels.size and link.to < @labels.size }
  claim every link in @aparts { link.from < @labels.size and link.to < @labels.size }
  // Sightings are together if a chain of joins leads from one to the other, and only then.
  claim every link in @joins { @labels[link.from] == @labels[link.to] }
  claim every a: Size, b: Size {
    if a < @labels.size and b < @labels.size {
      (@labels[a] == @labels[b]) == are_connected(@joins, a, b)
    }
  }
  // Two sightings that are different cats are never together.
  claim every link in @aparts { @labels[link.from] != @labels[link.to] }

// Each sighting begins in a group of its own.
pub fn Grouping.new(size: Size) -> Grouping {
  claim result.labels.size == size and result.joins.is_empty() and result.aparts.is_empty()

  Grouping { labels: List.filled_by(size, i => i), joins: [], aparts: [] }
}

pub fn Grouping.are_together(self, a: Size, b: Size) -> Bool { @labels[a] == @labels[b] }

// The labels of two sightings' groups, with the lower first.
pub fn Grouping.groups_of(self, a: Size, b: Size) -> (Size, Size) {
  (min(@labels[a], @labels[b]), max(@labels[a], @labels[b]))
}

// Whether joining the two sightings would bring together two different cats.
pub fn Grouping.are_apart(self, a: Size, b: Size) -> Bool {
  require a < @labels.size and b < @labels.size
  spec with_link = @joins + [Link { from: a, to: b, reason: :both_volunteers }]
  claim result == any apart in @aparts { are_connected(with_link, apart.from, apart.to) }

  @aparts.any(link => @groups_of(link.from, link.to) == @groups_of(a, b))
}

// Makes one group of two, or fails if that would bring together two different cats.
pub fn Grouping.join(edit self, link: Link) fails Conflict {
  require link.from < @labels.size and link.to < @labels.size
  spec with_link = old @joins + [link]
  claim fails == any apart in old @aparts { are_connected(with_link, apart.from, apart.to) }
  claim if fails { identical(self, old self) } else { @joins == with_link }
  claim @aparts == old @aparts and @labels.size == old @labels.size
  claim every a in 0..@labels.size {
    every b in 0..@labels.size {
      if old @are_together(a, b) { @are_together(a, b) }
    }
  }

  claim if fails conflict {
    @aparts.has(conflict.apart)
      and is_chain(conflict.chain, with_link, conflict.apart.from, conflict.apart.to)
  }

  (kept, dropped) = (@labels[link.from], @labels[link.to])
  labels = @labels.map(label => if label == dropped { kept } else { label })
  if @aparts.first_where(apart => labels[apart.from] == labels[apart.to]) is some(apart) {
    fail conflict_over(apart, @joins + [link])
  }

  @labels = labels
  @joins.push(link)
}

// Keeps two sightings apart from now on, or fails if they're already together.
pub fn Grouping.separate(edit self, link: Link) fails Conflict {
  require link.from < @labels.size and link.to < @labels.size
  claim fails == are_connected(@joins, link.from, link.to)
  claim if fails { identical(self, old self) } else { @aparts == old @aparts + [link] }
  claim @joins == old @joins and @labels == old @labels
  claim if fails conflict {
    conflict.apart == link and is_chain(conflict.chain, @joins, link.from, link.to)
  }

  if @are_together(link.from, link.to) { fail conflict_over(link, @joins) }
  @aparts.push(link)
}

fn conflict_over(apart: Link, joins: [Link]) -> Conflict {
  proved require are_connected(joins, apart.from, apart.to)
  claim result.apart == apart and is_chain(result.chain, joins, apart.from, apart.to)

  Conflict { apart, chain: find_chain(joins, apart.from, apart.to) else never }
}

// However long it is, no chain of joins leads between two sightings that are different cats.
pub proof fn no_chain_joins_different_cats(grouping: Grouping, apart: Link, chain: [Link]) {
  require grouping.aparts.has(apart)
  claim not is_chain(chain, grouping.joins, apart.from, apart.to)

  if is_chain(chain, grouping.joins, apart.from, apart.to) {
    prove every i in 0..chain.size { grouping.are_together(apart.from, chain[i].to) }
  }
}
