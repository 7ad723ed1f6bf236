import ./sample

const header = "Sighting,Camera,Easting,Northing,Time,Markings,Ana,Ben\n"

fn problem_with(text: Str) -> Text {
  _ = read("", text) catch problem { return problem.message }
  "none"
}

test "columns are found by their headings, and rows are put in the order of their times" {
  survey = read(
    "Bay",
    """
      \u{feff}Ana;time;MARKINGS;sighting;camera;northing;easting;Ben
      Big Red;2/01/1970 0:00;"Ginger, white bib;ginger";late;Gate;220.6;10;?

      big red ;1970-01-01 00:30;;early;gate;221;10
      """,
  )
  expect survey.volunteers == PerVolunteer { first: "Ana", second: "Ben" }
  camera = Camera { name: "Gate", east: 10, north: 221 }
  nicknames = PerVolunteer { first: "Big Red", second: "" }
  expect survey.sightings == [
    Sighting { id: "early", camera, minute: 30, markings: [], nicknames },
    Sighting { id: "late", camera, minute: 1440, markings: ["ginger", "white bib"], nicknames },
  ]
}

test "a sheet with the wrong headings says which it needs" {
  expect problem_with("") == "The sheet is empty."
  expect problem_with(header) == "The sheet has headings, but no sightings."
  expect problem_with("Sighting,Camera\n") == "The sheet needs a column headed Easting."
  expect problem_with(header.replace("Ben", "Ben,Notes")).ends_with("It has Ana, Ben, Notes.")
  expect problem_with(header.replace("Ben", "Ana")).ends_with("It has Ana, Ana.")
}

test "a bad row is refused, by the number that a spreadsheet gives it" {
  start = "{header}S1,Gate,1,2,2026-05-03 21:14,,,\n\n"
  expect problem_with("{start}s1,Gate,1,2,2026-05-03 21:14") == "Row 4: s1 is listed twice."
  expect problem_with("{start},Gate") == "Row 4: the sighting has no name or number."
  expect problem_with("{start}S2,,1,2") == "Row 4: the sighting has no camera."
  expect problem_with("{start}S2,Gate,1,3").starts_with("Row 4: Gate was somewhere else")
  expect problem_with("{start}S2,Hut,1421380,-45.8").starts_with("Row 4: “-45.8” isn't a grid")
  expect problem_with("{start}S2,Hut,1,2,dusk").starts_with("Row 4: “dusk” isn't a time")
}

test "a row with more cells than headings is refused, since its nicknames have slid along" {
  expect problem_with("{header}S1,Gate,1,2,2026-05-03 21:14,black,white bib,Sooty,Coal")
    .starts_with("Row 2: it has more cells than there are headings.")
}

test "a row that has slid along is refused even if the last nickname is blank" {
  expect problem_with("{header}S1,Gate,1,2,2026-05-03 21:14,black,white bib,Sooty,")
    .starts_with("Row 2: it has more cells than there are headings.")
}

// A spreadsheet pads every row to the width of the widest, and that includes the headings.
test "however markings are separated, the nicknames are read as written or the row is refused" {
  (markings, padding) = (each("black", "black;bib", "black,bib", "black,bib,socks"), each("", ",,"))
  nicknames = PerVolunteer { first: each("Sooty", ""), second: each("Coal", "") }
  row = "S1,Gate,1,2,2026-05-03 21:14,{markings},{nicknames.first},{nicknames.second}"
  is_resaved = not nicknames.second.is_empty() and each(false, true)
  widening = if is_resaved { ",".repeat(markings.split(',').list().size - 1) } else { "" }
  survey = read("", "{header.trim()}{widening}{padding}\n{row}{padding}") catch _ {
    expect markings.has(',')
    return
  }

  expect survey.sightings[0].nicknames == nicknames
}

// The ways that a cell gets typed. The last three leave a quote open at the end of a line.
table Typed   | cell: Str {
  plain       | "tabby"
  blank       | ""
  quoted      | `"tabby, ""big""; bib"`
  ditto       | `"`
  half_quoted | `"tabby`
  wrapped     | "\"tabby\nbib\""
}

// Each row has one cell that's typed like that, under Markings or either volunteer.
type TypedRows = List<(Typed, u8)> where 1 <= it.size <= 8

test "every row is one sighting, or else the first row that leaves a quote open is named" (
  rows: TypedRows,
  style: u8,
) {
  (separator, ending) = ([",", ";", "\t"][Int(style) % 3], ["\n", "\r\n", "\r"][Int(style) / 3 % 3])
  var text = header.trim().replace(",", separator) + ending
  for i, (typed, column) in rows {
    var cells: List<Text> = ["S{i}", "Gate", "1", "2", "2026-05-03 21:14", "black", "Tom", "Rex"]
    cells[5 + Int(column) % 3] = typed.cell
    text += cells.join(separator) + ending
  }

  if rows.find_where(row => row.0 is :ditto | :half_quoted | :wrapped) is some(first) {
    expect problem_with(text).starts_with("Row {first + 2}: ")
    expect problem_with(text).contains("ditto mark")
  } else {
    expect read("", text).sightings.map(it => it.id) == List.filled_by(rows.size, i => "S{i}")
  }
}

test "an open quote is named even if it makes the sheet look as if semicolons separate it" {
  row = "Gate,1,2,2026-05-03 21:14"
  quoted = `"tabby, ""big""; bib"`
  expect problem_with("{header}S1,{row},\"tabby,,\nS2,{row},{quoted},,\nS3,{row},{quoted},,\n")
    .starts_with("Row 2: a quoted cell starts here")
}

test "an open quote is named by its row, among the headings or after a blank line" {
  ending = each("\n", "\r\n", "\r", "\r\r\n")
  expect problem_with("Sighting;\"Camera\n(name)\";Easting{ending}").starts_with("Row 1: a quoted")
  expect problem_with("{header.trim()}{ending}{ending}S1,\"{ending}").starts_with("Row 3: a quoted")
}

// Several quotes in one row may pair up, so this doesn't say which sheets open.
test "wherever quotes are typed, a sheet that opens has lost no row" (places: List<(u8, u8)>) {
  var rows = List.filled_by(
    4,
    i => "S{i},Gate,1,2,2026-05-03 21:14,black,Tom,Rex".split(',').map(it => Text(it)),
  )
  for (row, column) in places[..min(4, places.size)] {
    rows[Int(row) % 4][5 + Int(column) % 3] = `"`
  }

  survey = read("", header + rows.map(row => row.join(",")).join("\n")) catch _ { return }
  expect survey.sightings.map(it => it.id) == ["S0", "S1", "S2", "S3"]
}

test "tabs in the cells don't make a sheet tab-separated" {
  text = "{header}S1,Gate,1,2,2026-05-03 21:14,black,Sooty,Coal"
  expect read("", text.replace(",", "\t,\t")) == read("", text)
}

test "a first column with no heading, such as R's row numbers, is passed over" {
  expect problem_with(",{header}1,S1,Gate,1,2,2026-05-03 21:14,black,Sooty,Coal") == "none"
}

// Each is as it's written, whether it's from -180 to 180, and whether it's whole.
const coordinates: List<(Text, Bool, Bool)> = [
  ("0", true, true), ("45.0", true, true), ("180", true, true), ("-180", true, true),
  ("170.71", true, false), ("-45.85", true, false), ("179.999", true, false), ("0.5", true, false),
  ("180.01", false, false), ("-180.01", false, false), ("181", false, true),
  ("1421380.5", false, false),
]

test "a sheet is taken for degrees just when all its places could be, and one isn't whole" (
  first: (u8, u8),
  others: List<(u8, u8)>,
) {
  var text = Text(header), used = List<(Text, Bool, Bool)>()
  for row, picks in [first] + others[..min(2, others.size)] {
    place = [picks.0, picks.1].map(pick => coordinates[Int(pick) % coordinates.size])
    text += "S{row},C{row},{place[0].0},{place[1].0},2026-05-03 21:14,,,\n\n"
    used += place
  }

  problem = problem_with(text)
  is_in_degrees = used.all(it => it.1) and not used.all(it => it.2)
  expect problem.contains("latitude and longitude") == is_in_degrees
  expect (problem == "none") == not (is_in_degrees or used.any(it => it.0.starts_with("-")))
}

fn nickname_from(cell: Str) -> Text {
  read("", "{header}S1,Gate,1,2,2026-05-03 21:14,,\"{cell}\",").sightings[0].nicknames.first
}

test "a long dash is no more a nickname than a short one" {
  expect nickname_from("-") == "" and nickname_from("–") == ""
}

const punctuation: List<Text> = [
  "?", "？", "-", "–", "—", "−", ".", "…", "_", "/", "*", "(", ")", " ",
]

test "punctuation alone is never a nickname, and it never makes a real one blank" (
  picks: List<u8>,
) {
  around = picks.map(pick => punctuation[Int(pick) % punctuation.size]).join("")
  for word in ["", "Unknown", "unsure", "N/A", "NA"] {
    expect nickname_from("{word}{around}") == ""
  }

  for name in ["Sooty", "7", "Ō", "🐈", "Unknown 2"] {
    expect nickname_from("{name}{around}") == "{name}{around}".words().list().join(" ")
  }
}

// The picks choose which letters are capitals, and the punctuation that follows some of them.
fn scrawled(word: Str, picks: [u8]) -> Text {
  var text = ""
  for letter in word.chars {
    pick = Int(picks[text.size % picks.size])
    text += if pick % 2 == 0 { "{letter}" } else { "{letter}".upper_ascii() }
    if pick % 3 == 1 { text += punctuation[pick % punctuation.size] }
  }

  text
}

test "a word for not knowing is blank however it's written, and no other is" (picks: [u8; 16]) {
  for word in [
    "unknown", "unsure", "na", "none", "not sure", "don't know", "don’t know", "dont know",
    "can't tell", "can’t tell", "unidentified", "no id", "null",
  ] {
    expect nickname_from(scrawled(word, picks)) == ""
    for name in ["{word}y", "{word} 2", "o{word}", Text(word[1..])] {
      expect nickname_from(scrawled(name, picks)) == scrawled(name, picks).words().list().join(" ")
    }
  }
}

test "a sheet can have a thousand sightings, and no more" {
  rows = List.filled_by(1001, i => "S{i},Gate,1,2,2026-05-03 21:14,,,\n")
  expect problem_with(header + rows[..1000].join("")) == "none"
  expect problem_with(header + rows.join("")) == "This page takes up to 1,000 sightings."
}

test "no text makes the reader panic" (text: Text, cells: List<Text>) {
  _ = problem_with(text)
  _ = problem_with(header + cells.join(","))
}

test "the sample reads" {
  survey = sample.survey()
  expect (survey.sightings.size, survey.cameras().size) == (54, 13)
}
