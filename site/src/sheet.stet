// Reads a survey from a spreadsheet that has a row for each sighting.
import csv
import unicode
import ./spacing { key_of, single_spaced }
import ./survey { Camera, Meters, PerVolunteer, Sighting, Survey, max_sightings }
import ./when

// What's wrong with the sheet, in a sentence for the person who chose it.
pub data Problem { message: Text }

const headings: List<Text> = ["Sighting", "Camera", "Easting", "Northing", "Time", "Markings"]

// The sightings are put in the order of their times.
pub fn read(title: Str, text: Str) -> Survey fails Problem {
  rows = rows_of(text)
  header = rows.first() else fail Problem { message: "The sheet is empty." }
  columns = find_columns(header)
  if is_in_degrees(rows[1..], east: columns[2], north: columns[3]) {
    fail Problem {
      message: "The Eastings and Northings look like latitude and longitude. This page needs meters (NZTM), such as 1421380 and 4917340.",
    }
  }

  var seen = Seen {}, sightings = List<Sighting>()
  for index, row in rows {
    if index == 0 or row.all(cell => cell.is_empty()) { continue }
    if overruns(row, header) {
      fail Problem {
        message: "Row {index + 1}: it has more cells than there are headings. Separate markings with semicolons, and put nothing after the last column.",
      }
    }

    sighting = seen.read_row(row, columns) catch problem {
      fail Problem { message: "Row {index + 1}: {problem.message}" }
    }

    sightings.push(sighting)
  }

  if sightings.is_empty() {
    fail Problem { message: "The sheet has headings, but no sightings." }
  }

  if sightings.size > max_sightings {
    fail Problem { message: "This page takes up to {max_sightings.with_commas()} sightings." }
  }

  sightings.sort_by(sighting => sighting.minute)
  volunteers = PerVolunteer { first: header[columns[6]], second: header[columns[7]] }
  Survey { title, volunteers, sightings }
}

// Read as meters, degrees would put every camera in one place, and no journey would be too fast.
// Small whole numbers are let through, since they could be meters from a point nearby.
fn is_in_degrees(rows: [List<Text>], east: Size, north: Size) -> Bool {
  numbers = rows
    .flat_map(row => [east, north].filter_map(column => row.get(column)))
    .filter_map(cell => cell.to_float())
  numbers.all(it => it.abs() <= 180.0) and numbers.any(it => it != it.round())
}

// A stray separator slides the nicknames along. If the last one is blank, an empty cell too many is
// the only sign of that.
fn overruns(row: [Text], header: [Text]) -> Bool {
  last_filled = row.find_last_where(cell => not cell.is_empty()) else return false
  row.size > header.size or header[last_filled..].all(heading => heading.is_empty())
}

// Blank lines are kept, so that a row has the number that a spreadsheet shows beside it.
fn rows_of(text: Str) -> List<List<Text>> fails Problem {
  lines = lines_of(text)
  if lines.find_where(leaves_a_quote_open) is some(index) {
    fail Problem {
      message: "Row {index + 1}: a quoted cell starts here and runs past a line break. A ditto mark (\") can cause this, so write each cell out in full, on one line.",
    }
  }

  separator = separator_among(lines.first() else "") else csv.guess_separator(text)
  repaired = csv.repair(text, separator)
  var reader = csv.reader_with_blank_lines(repaired, separator), rows = List<List<Text>>()
  while reader.next() catch error { fail Problem { message: "That isn't a CSV file: {error}." } } {
    rows.push(reader.row.map(cell => single_spaced(cell)))
  }

  rows
}

// A CSV file's lines can end in any of these ways.
fn lines_of(text: Str) -> List<Text> {
  plain = text.replace("\r\r\n", "\n").replace("\r\n", "\n").replace("\r", "\n")
  plain.lines().map(line => Text(line))
}

const separators: List<csv.Separator> = [',', ';', '|', '\t']

// A guess could take the tabs inside cells for separators, so this goes by the first heading.
fn separator_among(header: Str) -> csv.Separator? {
  separators.first_where(it => header.split(it).any(cell => key_of(cell) == key_of(headings[0])))
}

// CSV lets such a cell run on to the next quote, so two ditto marks would swallow the rows between
// them. That can also hide which separator it has, so each is tried. A wrong one can't turn down
// a good line, whose quotes come in pairs.
fn leaves_a_quote_open(line: Text) -> Bool {
  line.has('"') and separators.any(separator => {
    _ = csv.rows(line, separator) catch error { return error.kind is :unclosed_quote }
    false
  })
}

// Returns where each of the `headings` is, and then the two other columns, which are the
// volunteers'.
fn find_columns(header: [Text]) -> List<Size> fails Problem {
  var columns = List<Size>()
  for heading in headings {
    column = header.find_where(name => name.equals_no_case_ascii(heading))
      else fail Problem { message: "The sheet needs a column headed {heading}." }
    columns.push(column)
  }

  for column, name in header {
    if not name.is_empty() and not columns.has(column) { columns.push(column) }
  }

  others = columns[headings.size..].map(column => header[column])
  if others.size != 2 or others[0] == others[1] {
    found = if others.is_empty() { "none" } else { others.join(", ") }
    fail Problem {
      message: "The sheet needs just two more columns, each headed with a volunteer's name. It has {found}.",
    }
  }

  columns
}

// What the earlier rows had, by the keys of their names. So "Big Red" and "big red" are one
// nickname, which is spelled as it was first.
type Seen {
  ids: Set<Text> = Set(),
  cameras: Map<Text, Camera> = Map(),
  first_nicknames: Map<Text, Text> = Map(),
  second_nicknames: Map<Text, Text> = Map(),
}

fn Seen.read_row(edit self, row: [Text], columns: [Size]) -> Sighting fails Problem {
  [id, camera, east, north, time, markings, first, second] =
    columns.map(column => row.get(column) else "") else panic("there are eight columns")
  if id.is_empty() {
    fail Problem { message: "the sighting has no name or number." }
  }

  if not @ids.add(unicode.name_key(id)) { fail Problem { message: "{id} is listed twice." } }

  Sighting {
    id,
    camera: @camera(Camera { name: camera, east: read_meters(east), north: read_meters(north) }),
    minute: when.read(time)
      else fail Problem { message: "“{time}” isn't a time such as 2026-05-03 21:14." },
    markings: read_markings(markings),
    nicknames: PerVolunteer {
      first: spelling(edit @first_nicknames, first),
      second: spelling(edit @second_nicknames, second),
    },
  }
}

fn Seen.camera(edit self, camera: Camera) -> Camera fails Problem {
  if camera.name.is_empty() { fail Problem { message: "the sighting has no camera." } }
  known = @cameras.get_or_insert(unicode.name_key(camera.name), camera)
  if (known.east, known.north) != (camera.east, camera.north) {
    fail Problem {
      message: "{known.name} was somewhere else in an earlier row. If it was moved, give it a new name.",
    }
  }

  known
}

pub const blank_words: List<Text> = [
  "unknown", "unsure", "not sure", "don't know", "can't tell", "unidentified", "no ID", "none",
  "null", "NA",
]

const bare_blank_words = blank_words.map(word => without_punctuation(unicode.name_key(word)))

// Volunteers often write a question mark, a dash or one of the `blank_words` for a cat that they
// can't place. Taken as a nickname, that would make one cat of them all.
fn spelling(edit known: Map<Text, Text>, nickname: Str) -> Text {
  key = unicode.name_key(nickname)
  bare = without_punctuation(key)
  if bare.is_empty() or bare_blank_words.has(bare) { return "" }
  known.get_or_insert(key, nickname)
}

fn without_punctuation(text: Str) -> Text { unicode.split_where(text, is_punctuation).join("") }

// This takes in spaces, and signs such as minus, but not a picture of a cat.
fn is_punctuation(character: Char) -> Bool {
  category = unicode.category(character)
  category.label.starts_with("P") or category is :space_separator | :math_symbol
}

fn read_meters(text: Str) -> Meters fails Problem {
  if text.to_float() is some(number) and number.round().to_int() is some(whole) {
    if Meters.of(whole) is some(meters) { return meters }
  }

  fail Problem { message: "“{text}” isn't a grid reference in meters, such as 1421380." }
}

fn read_markings(text: Str) -> List<Text> {
  var markings = List<Text>()
  for part in text.replace(",", ";").split(';') {
    marking = unicode.name_key(part)
    if not marking.is_empty() and not markings.has(marking) { markings.push(marking) }
  }

  markings
}
