// Some groups of sightings, and what's known about each two of them.

// An open pair is one that a volunteer joined and that nothing rules out. When two groups become
// one, the later case wins.
pub type Relation = unrelated | open | apart

pub type Tangle { relations: List<List<Relation>> }

pub fn Tangle.new(size: Size) -> Tangle {
  Tangle { relations: List.filled(size, List.filled(size, Relation.unrelated)) }
}

pub fn Tangle.size(self) -> Size { @relations.size }

pub fn Tangle.relation(self, a: Size, b: Size) -> Relation { @relations[a][b] }

pub fn Tangle.has_open_pair(self, group: Size) -> Bool {
  @relations[group].any(relation => relation is :open)
}

// Notes a relation, unless a stronger one is known.
pub fn Tangle.relate(edit self, a: Size, b: Size, relation: Relation) {
  claim @size() == old @size()

  if a == b or Int(relation) <= Int(@relations[a][b]) { return }
  @relations[a][b] = relation
  @relations[b][a] = relation
}

// The tangle after an answer of "different".
pub fn Tangle.separated(self, a: Size, b: Size) -> Tangle {
  var tangle = copy self
  tangle.relate(a, b, :apart)
  tangle
}

// The tangle after an answer of "same". The groups after `b` move down one place.
pub fn Tangle.merged(self, a: Size, b: Size) -> Tangle {
  var tangle = copy self
  for other, relation in @relations[b] { tangle.relate(a, other, relation) }
  _ = tangle.relations.remove(b)
  for edit row in tangle.relations { _ = row.remove(b) }
  tangle
}

// The tangle after several answers at once. The groups that are left keep their order.
pub fn Tangle.decided(self, same: [(Size, Size)], different: [(Size, Size)]) -> Tangle {
  var places = List<Size>.filled_by(@size(), group => group), size = @size()
  for (a, b) in same {
    (kept, dropped) = (min(places[a], places[b]), max(places[a], places[b]))
    if kept == dropped { continue }
    places = places.map(it => if it == dropped { kept } else if it > dropped { it - 1 } else { it })
    size -= 1
  }

  var tangle = Tangle(size)
  for a, row in @relations {
    for b in a + 1..row.size { tangle.relate(places[a], places[b], row[b]) }
  }

  for (a, b) in different { tangle.relate(places[a], places[b], :apart) }
  tangle
}

// The tangle among just these groups, which are numbered afresh.
pub fn Tangle.among(self, groups: [Size]) -> Tangle {
  Tangle { relations: groups.map(a => groups.map(b => @relations[a][b])) }
}

// The sets of groups that open pairs connect. An answer within one makes no difference to another.
pub fn Tangle.parts(self) -> List<List<Size>> {
  claim result.sum(part => part.size) == @size()

  var is_placed = List.filled(@size(), false), parts = List<List<Size>>()
  for first in 0..@size() {
    invariant is_placed.size == @size() and every earlier in 0..first { is_placed[earlier] }
    invariant parts.sum(part => part.size) == is_placed.count(it => it)

    if is_placed[first] { continue }
    is_placed[first] = true
    var part: List<Size> = [first], visited = 0
    while visited < part.size {
      invariant parts.sum(it => it.size) + part.size == is_placed.count(it => it)

      for other, relation in @relations[part[visited]] {
        invariant parts.sum(it => it.size) + part.size == is_placed.count(it => it)

        if relation is :open and not is_placed[other] {
          is_placed[other] = true
          part.push(other)
        }
      }

      visited += 1
    }

    parts.push(part)
  }

  parts
}

// The groups, beginning with those that are apart from the most others.
pub fn Tangle.most_constrained(self) -> List<Size> {
  conflicts = @relations.map(row => row.count(relation => relation is :apart))
  List<Size>.filled_by(@size(), group => group).sorted_by(group => -conflicts[group])
}

pub fn Tangle.open_pairs(self) -> List<(Size, Size)> {
  var pairs = List<(Size, Size)>()
  for a, row in @relations {
    for b in a + 1..row.size {
      if row[b] is :open { pairs.push((a, b)) }
    }
  }

  pairs
}
