// How many cats there could be.
import ./casebook { Casebook }
import ./floors { floor_of }

// The fewest and the most cats that answering the open questions could lead to. Unless it
// `is_exact`, a search gave up, and the true fewest may be higher.
pub data Count { fewest: Int, most: Int, is_exact: Bool }

pub fn Count.doubt(self) -> Int { @most - @fewest }

pub fn Count.label(self) -> Text {
  claim @is_exact or @fewest == @most or result.starts_with("about ")

  if @doubt() == 0 { return "{@most}" }
  if @is_exact { "{@fewest} to {@most}" } else { "about {@fewest} to {@most}" }
}

// A search that gave up can fall short of what an earlier one found, so the count is held at the
// floor that the last answer left.
pub fn Count.held_up(self, casebook: Casebook) -> Count {
  if not @is_exact and floor_of(casebook) is some(floor) { @at_least(floor) } else { self }
}

pub fn Count.at_least(self, floor: Int) -> Count { Count { ..self, fewest: max(@fewest, floor) } }

pub spec fn respects_floor(count: Count, casebook: Casebook) -> Bool {
  if not count.is_exact and floor_of(casebook) is some(floor) {
    count.fewest >= floor
  } else {
    true
  }
}
