// Reads a survey from a spreadsheet that has a row for each sighting.
import csv
import unicode
import ./spacing { key_of, single_spaced }
import ./survey { Camera, Meters, PerVolunteer, Sighting, Survey, max_sightings }
import ./when

part sheet/cells, sheet/columns, sheet/nicknames

// What's wrong with the sheet, in a sentence for the person who chose it.
pub data Problem { message: Text }

// The sightings are put in the order of their times.
pub fn read(title: Str, text: Str) -> Survey fails Problem {
  rows = rows_of(text)
  header = rows.first() else fail Problem { message: "The sheet is empty." }
  columns = Columns.of(header)
  if is_in_degrees(rows[1..], columns) {
    fail Problem {
      message: "The Eastings and Northings look like latitude and longitude. This page needs meters (NZTM), such as 1421380 and 4917340.",
    }
  }

  var seen = Seen {}, sightings = List<Sighting>()
  for index, row in rows {
    if index == 0 or row.all(cell => cell.is_empty()) { continue }
    if overruns(row, header) {
      fail Problem {
        message: "Row {index + 1}: it has more cells than there are headings. Separate markings with semicolons, and put nothing after the last column.",
      }
    }

    sighting = seen.read_row(row, columns) catch problem {
      fail Problem { message: "Row {index + 1}: {problem.message}" }
    }

    sightings.push(sighting)
  }

  if sightings.is_empty() {
    fail Problem { message: "The sheet has headings, but no sightings." }
  }

  if sightings.size > max_sightings {
    fail Problem { message: "This page takes up to {max_sightings.with_commas()} sightings." }
  }

  sightings.sort_by(sighting => sighting.minute)
  volunteers = PerVolunteer { first: header[columns.first], second: header[columns.second] }
  Survey { title, volunteers, sightings }
}

// Read as meters, degrees would put every camera in one place, and no journey would be too fast.
// Small whole numbers are let through, since they could be meters from a point nearby.
fn is_in_degrees(rows: [List<Text>], columns: Columns) -> Bool {
  numbers = rows
    .flat_map(row => [columns.east, columns.north].filter_map(column => row.get(column)))
    .filter_map(cell => cell.to_float())
  numbers.all(it => it.abs() <= 180.0) and numbers.any(it => it != it.round())
}

// What the earlier rows had. The ids and the cameras are kept by their keys.
type Seen {
  ids: Set<Text> = Set(),
  cameras: Map<Text, Camera> = Map(),
  first: Nicknames = Nicknames {},
  second: Nicknames = Nicknames {},
}

fn Seen.read_row(edit self, row: [Text], columns: Columns) -> Sighting fails Problem {
  (id, time) = (cell_in(row, columns.id), cell_in(row, columns.time))
  if id.is_empty() {
    fail Problem { message: "the sighting has no name or number." }
  }

  if not @ids.add(key_of(id)) { fail Problem { message: "{id} is listed twice." } }

  Sighting {
    id,
    camera: @camera(Camera {
      name: cell_in(row, columns.camera),
      east: read_meters(cell_in(row, columns.east)),
      north: read_meters(cell_in(row, columns.north)),
    }),
    minute: when.read(time)
      else fail Problem { message: "“{time}” isn't a time such as 2026-05-03 21:14." },
    markings: read_markings(cell_in(row, columns.markings)),
    nicknames: PerVolunteer {
      first: @first.read(cell_in(row, columns.first)),
      second: @second.read(cell_in(row, columns.second)),
    },
  }
}

fn Seen.camera(edit self, camera: Camera) -> Camera fails Problem {
  if camera.name.is_empty() { fail Problem { message: "the sighting has no camera." } }
  known = @cameras.get_or_insert(key_of(camera.name), camera)
  if (known.east, known.north) != (camera.east, camera.north) {
    fail Problem {
      message: "{known.name} was somewhere else in an earlier row. If it was moved, give it a new name.",
    }
  }

  known
}

fn read_meters(text: Str) -> Meters fails Problem {
  if text.to_float() is some(number) and number.round().to_int() is some(whole) {
    if Meters.of(whole) is some(meters) { return meters }
  }

  fail Problem { message: "“{text}” isn't a grid reference in meters, such as 1421380." }
}

fn read_markings(text: Str) -> List<Text> {
  var markings = List<Text>()
  for part in text.replace(",", ";").split(';') {
    marking = key_of(part)
    if not marking.is_empty() and not markings.has(marking) { markings.push(marking) }
  }

  markings
}
