fn link(from: Size, to: Size) -> Link { Link { from, to, reason: :both_volunteers } }

fn stops(chain: [Link]) -> List<(Size, Size)> { chain.map(step => (step.from, step.to)) }

test "a join that would close a chain between different cats is refused, with that chain" {
  var grouping = Grouping(6)
  grouping.separate(link(0, 4))
  for joined in [link(1, 0), link(1, 2), link(1, 5), link(4, 3)] { grouping.join(joined) }
  before = copy grouping

  grouping.join(link(3, 2)) catch conflict {
    expect conflict.apart == link(0, 4)
    expect stops(conflict.chain) == [(0, 1), (1, 2), (2, 3), (3, 4)]
    expect grouping == before
    return
  }

  panic("the join should have been refused")
}

test "sightings that a chain has joined can't be called different" {
  var grouping = Grouping(3)
  grouping.join(link(0, 1))
  grouping.join(link(1, 2))
  expect grouping.separate(link(2, 0)) fails Conflict {
    apart: link(2, 0),
    chain: [link(2, 1), link(1, 0)],
  }
}

test "a sighting can't be different from itself" {
  var grouping = Grouping(1)
  expect grouping.separate(link(0, 0)) fails Conflict { apart: link(0, 0), chain: [] }
}
