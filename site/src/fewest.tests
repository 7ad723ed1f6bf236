import ./tangle { Relation }

fn tangle_of(size: Size, open: [(Size, Size)], apart: [(Size, Size)]) -> Tangle {
  var tangle = Tangle(size)
  for (a, b) in open { tangle.relate(a, b, :open) }
  for (a, b) in apart { tangle.relate(a, b, :apart) }
  tangle
}

fn fewest_in(tangle: Tangle) -> Int {
  var search = Search(1_000_000)
  fewest = search.fewest(tangle)
  expect search.is_exact
  fewest
}

test "groups that no open pair connects stay separate cats" {
  expect fewest_in(Tangle(0)) == 0
  expect fewest_in(tangle_of(5, [(0, 1), (1, 2), (3, 4)], [])) == 2
}

test "a group in the middle can only go to one side" {
  star: List<(Size, Size)> = [(0, 1), (0, 2), (0, 3), (0, 4)]
  expect fewest_in(tangle_of(5, star, [(1, 2), (3, 4)])) == 3
}

test "a ring of five takes three cats, though no three are all apart" {
  ring: List<(Size, Size)> = [(0, 1), (1, 2), (2, 3), (3, 4), (4, 0)]
  tangle = tangle_of(5, [(0, 2), (2, 4), (4, 1), (1, 3), (3, 0)], ring)
  expect fewest_in(tangle) == 3

  var hurried = Search(0)
  expect hurried.fewest(tangle) == 2 and not hurried.is_exact
}

test "a group is only left out if it links nothing, and a neighbor is sure to take it" {
  // 1 is the only way from 0 to 2, and 3 can't go with them.
  expect fewest_in(tangle_of(4, [(0, 1), (1, 2), (2, 3)], [(0, 3)])) == 2

  // 0 can only go with 1, which then can't go with 2 or 3.
  expect fewest_in(tangle_of(4, [(0, 1), (1, 2), (1, 3)], [(0, 2), (0, 3)])) == 2
  expect fewest_in(tangle_of(4, [(0, 1), (1, 2), (1, 3)], [(0, 2), (0, 3), (2, 3)])) == 3
}

// Tries joining and not joining each open pair, and keeps the outcomes that break no rule.
fn slow_fewest(labels: [Size], open: [(Size, Size)], apart: [(Size, Size)]) -> Int? {
  if apart.any(((a, b)) => labels[a] == labels[b]) { return none }
  (a, b) = open.first() else return Set.of(labels).size
  joined = labels.map(label => if label == labels[b] { labels[a] } else { label })
  [slow_fewest(labels, open[1..], apart), slow_fewest(joined, open[1..], apart)]
    .filter_map(fewest => fewest)
    .min()
}

test "the search agrees with trying everything" (relations: [Relation; 15], work: u8) {
  var open = List<(Size, Size)>(), apart = List<(Size, Size)>()
  for b in 0..6 {
    for a in 0..b {
      match relations[b * (b - 1) / 2 + a] {
        :open => open.push((a, b))
        :apart => apart.push((a, b))
        :unrelated => {}
      }
    }
  }

  tangle = tangle_of(6, open, apart)
  expected = slow_fewest([0, 1, 2, 3, 4, 5], open, apart) else panic("joining nothing is allowed")
  expect fewest_in(tangle) == expected

  var hurried = Search(work)
  found = hurried.fewest(tangle)
  expect if hurried.is_exact { found == expected } else { 1 <= found <= expected }
}
