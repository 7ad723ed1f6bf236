// What each cat is called, which is rule 9 in README.md.
//
// The casebook's `names` has a name that the ranger gives a cat under each of its sightings, so
// that it isn't lost when one of them is taken away. So named cats that become one have several
// names. Which prevails depends on the catalog just before, which can't be worked out afterward.
// The casebook's `name_order` keeps the outcome: such a cat's named sightings, beginning with those
// whose name prevails.
import ./casebook { Casebook }
import ./catalog { Catalog }
import ./floors { floor_of }
import ./review { Checked, Review }
import ./spacing { key_of, single_spaced }
import ./survey { Sighting, Volunteer }
import ./tally { nicknames_in }

// What stands in place of a cat's name, for a sighting that belongs to none.
pub const no_cat = "Unassigned"

// With a blank name, the cat goes by its nicknames again.
pub fn name_cat(edit casebook: Casebook, cat: [Size], name: Str) {
  claim identical(casebook, Casebook { ..old casebook, names: casebook.names })
    and floor_of(casebook) == floor_of(old casebook)
  claim every other: Size {
    cat.has(other) or casebook.names.get(other) == (old casebook.names).get(other)
  }

  claim every sighting in cat {
    casebook.names.has(sighting) == not single_spaced(name).is_empty()
  }

  kept = single_spaced(name)
  for sighting in cat {
    if kept.is_empty() {
      _ = casebook.names.swap_remove(sighting)
    } else {
      casebook.names[sighting] = kept
    }
  }
}

// The name that the page shows for each of the catalog's cats. The downloads know a cat by its
// name, so one that reads like another gets its first sighting's id, until it doesn't.
pub fn shown_names(casebook: Casebook, catalog: Catalog) -> List<Text> {
  sightings = casebook.survey.sightings
  var names = catalog.cats.map(cat => {
    given_name(casebook, cat) else usual_name(cat.map(member => sightings[member]))
  })

  keys = (names + [no_cat]).map(name => key_of(name))
  var taken = Set.of(keys)
  for i, edit name in names {
    var is_alone = keys.count(it => it == keys[i]) == 1
    while not is_alone {
      name += " ({sightings[catalog.cats[i][0]].id})"
      is_alone = taken.add(key_of(name))
    }
  }

  names
}

// What each volunteer called the cat most often.
pub fn usual_name(sightings: [Sighting]) -> Text {
  names = Volunteer.all.filter_map(volunteer => nicknames_in(sightings, volunteer).first()?.word)
  if names.is_empty() { "Unnamed" } else { names.join(" / ") }
}

// No sighting of another cat has this name.
spec fn is_own_name(casebook: Casebook, cat: [Size], name: Str) -> Bool {
  every other, it in casebook.names {
    if it == name and other < casebook.standings.size and casebook.is_assigned(other) {
      cat.has(other)
    }
  }
}

// The name that the ranger gave the cat. If named cats have become one, it's the name that
// prevailed then.
pub fn given_name(casebook: Casebook, cat: [Size]) -> Text? {
  claim if result is some(shown) {
    any sighting in cat { casebook.names.get(sighting) == shown }
  } else {
    every sighting in cat { not casebook.names.has(sighting) }
  }

  // A cat never loses a name of its own to one that another cat has too.
  claim every sighting in cat {
    if casebook.names.get(sighting) is some(name) and is_own_name(casebook, cat, name) {
      result is some(shown) and is_own_name(casebook, cat, shown)
    }
  }

  choose_name(casebook, cat, named_in(casebook, cat).filter_map(it => casebook.names.get(it)))
}

// The cat's named sightings, as `name_order` has them, and then any others with the earliest first.
fn named_in(casebook: Casebook, cat: [Size]) -> List<Size> {
  claim every it in result { cat.has(it) }
  claim every it in cat { not casebook.names.has(it) or result.has(it) }

  order = casebook.name_order
  sightings = order.filter(it => cat.has(it)) + cat.filter(it => not order.has(it))
  sightings.filter(it => casebook.names.has(it))
}

// The first of these names, but one that another cat has too gives way.
fn choose_name(casebook: Casebook, cat: [Size], names: [Text]) -> Text? {
  claim if result is some(shown) { names.has(shown) } else { names.is_empty() }
  claim every name in names {
    if is_own_name(casebook, cat, name) {
      result is some(shown) and is_own_name(casebook, cat, shown)
    }
  }

  elsewhere = casebook.names.filter((other, _) => {
    other < casebook.standings.size and not cat.has(other) and casebook.is_assigned(other)
  })

  names.first_where(name => not elsewhere.any((_, it) => it == name)) else names.first()
}

// Settles which name each cat goes by, now that a change may have made named cats one. `review` is
// a change to `was`, whose catalog is `before`.
pub fn with_names_settled(was: Casebook, before: Catalog, review: Review) -> Checked {
  claim identical(result.casebook, Casebook {
    ..review.casebook,
    name_order: result.casebook.name_order,
  })

  cats = if review.casebook.names.is_empty() { [] } else { Catalog.of(review).cats }
  review.checked()
    .with_name_order(cats.flat_map(cat => name_order_in(cat, was, before, review.casebook)))
}

// Behind the name that prevails, the others keep their order, so each cat has its own again if they
// part.
fn name_order_in(cat: [Size], was: Casebook, before: Catalog, now: Casebook) -> List<Size> {
  if Set.of(cat.filter_map(it => now.names.get(it))).size < 2 { return [] }
  members = Set.of(cat)
  pieces = before.cats.map(earlier => earlier.filter(it => members.has(it)))

  // A sighting that was unassigned was no cat, so it goes just behind the first that has its name.
  returning = before.unassigned.filter(it => members.has(it))
  var order = List<Size>()
  for sighting in prevailing(cat, pieces, was, now) + named_in(now, cat) {
    if order.has(sighting) { continue }
    order.push(sighting)
    name = now.names.get(sighting)
    order += returning.filter(it => now.names.get(it) == name and not order.has(it))
  }

  order
}

// The sightings whose name prevails, if several of the cat's pieces had one. The pieces are in the
// earlier catalog's order, so the first is from the cat that was seen first.
fn prevailing(cat: [Size], pieces: [List<Size>], was: Casebook, now: Casebook) -> List<Size> {
  named = pieces.filter(piece => piece.any(it => was.names.has(it)))
  if named.size < 2 { return [] }
  shown = named.filter_map(piece => given_name(was, piece))
  name = choose_name(now, cat, shown)
  first = shown.find_where(it => it == name) else panic("one of them is chosen")
  named[first].filter(it => was.names.get(it) == name)
}
