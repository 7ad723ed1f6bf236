// The cats that look enough alike to be worth checking, though no question asks about them. A
// misnamed sighting ends up as a stray, and would otherwise never be compared with its real cat.
import ./catalog { Catalog }
import ./survey { Sighting }
import ./tangle { Tangle }

// The tangle's groups are the catalog's cats, and `a` and `b` are the positions of two of them.
pub spec fn are_lookalikes(
  sightings: [Sighting],
  catalog: Catalog,
  tangle: Tangle,
  a: Size,
  b: Size,
) -> Bool {
  (one, other) = (catalog.cats[a], catalog.cats[b])
  a != b
    and not (has_three_dates(sightings, one) and has_three_dates(sightings, other))
    and not (tangle.has_open_pair(a) or tangle.has_open_pair(b))
    and tangle.relation(a, b) is not :apart
    and share_a_marking(sightings, one, other)
}

spec fn has_three_dates(sightings: [Sighting], cat: [Size]) -> Bool {
  dates = cat.map(member => sightings[member].minute / 1440)
  any x in dates {
    any y in dates {
      any z in dates { x != y and y != z and x != z }
    }
  }
}

spec fn share_a_marking(sightings: [Sighting], one: [Size], other: [Size]) -> Bool {
  any a in one {
    any b in other {
      any it in sightings[a].markings { sightings[b].markings.has(it) }
    }
  }
}

// For each of the catalog's cats, the positions of its lookalikes.
pub fn lookalikes_of(sightings: [Sighting], catalog: Catalog, tangle: Tangle) -> List<List<Size>> {
  claim result.size == catalog.cats.size
  claim every a, others in result {
    every b in 0..result.size {
      others.has(b) == are_lookalikes(sightings, catalog, tangle, a, b)
    }
  }

  cats = catalog.cats
  positions = List<Size>.filled_by(cats.size, cat => cat)
  is_settled = positions.map(cat => not tangle.has_open_pair(cat))
  strays = cats.map(cat => is_stray(sightings, cat))
  markings = cats.map(cat => markings_of(sightings, cat))
  positions.map(a => positions.filter(b => {
    a != b
      and (is_settled[a] and is_settled[b])
      and (strays[a] or strays[b])
      and tangle.relation(a, b) is not :apart
      and markings[a].has_any(markings[b])
  }))
}

// Whether the cat was seen on just one or two calendar dates.
fn is_stray(sightings: [Sighting], cat: [Size]) -> Bool {
  claim result == not has_three_dates(sightings, cat)

  dates = cat.map(member => sightings[member].minute / (24 * 60))
  second = dates.first_where(date => date != dates[0]) else return true
  dates.all(date => date == dates[0] or date == second)
}

// Each marking that was noted on any of the cat's sightings.
pub fn markings_of(sightings: [Sighting], cat: [Size]) -> Set<Text> {
  claim every marking: Text {
    result.has(marking) == any member in cat { sightings[member].markings.has(marking) }
  }

  Set.of(cat.flat_map(member => sightings[member].markings))
}
