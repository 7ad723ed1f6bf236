// Finds a sheet's columns by their headings.
part of sheet

const id_heading = "Sighting"

// Where each column is. `first` and `second` have the two volunteers' nicknames.
data Columns {
  id: Size,
  camera: Size,
  east: Size,
  north: Size,
  time: Size,
  markings: Size,
  first: Size,
  second: Size,
}

fn Columns.of(header: [Text]) -> Columns fails Problem {
  id = column_headed(id_heading, header)
  camera = column_headed("Camera", header)
  east = column_headed("Easting", header)
  north = column_headed("Northing", header)
  time = column_headed("Time", header)
  markings = column_headed("Markings", header)
  (first, second) = volunteers_columns(header, [id, camera, east, north, time, markings])
  Columns { id, camera, east, north, time, markings, first, second }
}

fn column_headed(heading: Str, header: [Text]) -> Size fails Problem {
  header.find_where(cell => cell.equals_no_case_ascii(heading))
    else fail Problem { message: "The sheet needs a column headed {heading}." }
}

// These are the two columns that have a heading and aren't `taken`.
fn volunteers_columns(header: [Text], taken: [Size]) -> (Size, Size) fails Problem {
  var others = List<Size>()
  for column, heading in header {
    if not heading.is_empty() and not taken.has(column) { others.push(column) }
  }

  if others is [first, second] and header[first] != header[second] { return (first, second) }
  found = if others.is_empty() { "none" } else { others.map(column => header[column]).join(", ") }
  fail Problem {
    message: "The sheet needs just two more columns, each headed with a volunteer's name. It has {found}.",
  }
}

// A row may stop before the last column.
fn cell_in(row: [Text], column: Size) -> Str { row.get(column) else "" }

// A stray separator slides the nicknames along. If the last one is blank, an empty cell too many is
// the only sign of that.
fn overruns(row: [Text], header: [Text]) -> Bool {
  last_filled = row.find_last_where(cell => not cell.is_empty()) else return false
  row.size > header.size or header[last_filled..].all(heading => heading.is_empty())
}
