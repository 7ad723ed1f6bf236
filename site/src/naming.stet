// Settles which name a cat goes by when named cats become one. That depends on the catalog just
// before, which can't be worked out afterward, so the casebook keeps the outcome.
import ./casebook { Casebook }
import ./catalog { Catalog }
import ./review { Checked, Review }

// `review` is a change to `was`, whose catalog is `before`.
pub fn with_names_settled(was: Casebook, before: Catalog, review: Review) -> Checked {
  claim identical(result.casebook, Casebook {
    ..review.casebook,
    name_order: result.casebook.name_order,
  })

  cats = if review.casebook.names.is_empty() { [] } else { Catalog.of(review).cats }
  review.checked()
    .with_name_order(cats.flat_map(cat => name_order_in(cat, was, before, review.casebook)))
}

// Behind the name that prevails, the others keep their order, so each cat has its own again if they
// part.
fn name_order_in(cat: [Size], was: Casebook, before: Catalog, now: Casebook) -> List<Size> {
  if Set.of(cat.filter_map(it => now.names.get(it))).size < 2 { return [] }
  members = Set.of(cat)
  parts = before.cats.map(earlier => earlier.filter(it => members.has(it)))

  // A sighting that was unassigned was no cat, so it goes just behind the first that has its name.
  returning = before.unassigned.filter(it => members.has(it))
  var order = List<Size>()
  for sighting in prevailing(cat, parts, was, now) + now.named_in(cat) {
    if order.has(sighting) { continue }
    order.push(sighting)
    name = now.names.get(sighting)
    order += returning.filter(it => now.names.get(it) == name and not order.has(it))
  }

  order
}

// The sightings whose name prevails, if several of the cat's parts had one. The parts are in the
// earlier catalog's order, so the first is from the cat that was seen first.
fn prevailing(cat: [Size], parts: [List<Size>], was: Casebook, now: Casebook) -> List<Size> {
  named = parts.filter(part => part.any(it => was.names.has(it)))
  if named.size < 2 { return [] }
  shown = named.filter_map(part => was.name_of(part))
  name = now.choose_name(cat, shown)
  first = shown.find_where(it => it == name) else panic("one of them is chosen")
  named[first].filter(it => was.names.get(it) == name)
}
