// The catalog as spreadsheets, to pass on to others.
import csv
import ./casebook { Casebook }
import ./naming { no_cat }
import ./outlook { Outlook }
import ./profile { Profile }
import ./status { status_of }
import ./survey { Survey, Volunteer }
import ./tally { nicknames_in }
import ./when

// A row for each cat. Its status tells a reader of an unfinished catalog which rows may yet merge.
pub fn cats_sheet(survey: Survey, profiles: [Profile], outlook: Outlook) -> Text {
  var rows: List<List<Text>> = [
    [
      "Cat", "Status", "Sightings", "First seen", "Last seen", "Range (ha)", "Across (m)",
      "Cameras",
      "Markings", survey.volunteers.first, survey.volunteers.second,
    ],
  ]
  for position, cat in profiles {
    (first, last) = cat.first_and_last()
    var row: List<Text> = [
      cat.name,
      status_of(outlook, position, cat.members).label,
      "{cat.members.size}",
      when.in_full(first),
      when.in_full(last),
      cat.range.hectares().to_fixed(1),
      cat.range.meters_across().to_fixed(0),
      cat.cameras().map(it => it.word).join("; "),
      cat.markings().map(it => it.word).join("; "),
    ]
    for volunteer in Volunteer.all {
      row.push(nicknames_in(cat.sightings, volunteer).map(it => it.word).join("; "))
    }

    rows.push(row)
  }

  sheet_of(rows)
}

// A row for each sighting, with its cat.
pub fn sightings_sheet(casebook: Casebook, profiles: [Profile]) -> Text {
  var rows: List<List<Text>> = [
    ["Sighting", "Cat", "Camera", "Easting", "Northing", "Time", "Time on the sheet"],
  ]
  for position in casebook.in_time_order() {
    sighting = casebook.sighting(position)
    cat = profiles.first_where(it => it.members.has(position))?.name else no_cat
    camera = sighting.camera
    rows.push([
      sighting.id,
      cat,
      camera.name,
      "{camera.east}",
      "{camera.north}",
      when.in_full(sighting.minute),
      when.in_full(casebook.survey.sightings[position].minute),
    ])
  }

  sheet_of(rows)
}

// Without a byte-order mark, Excel would garble the macrons in a name such as Kōwhai.
fn sheet_of(rows: [List<Text>]) -> Text {
  var writer = csv.Writer.for_people(',')
  for row in rows { writer.write_row(row) }
  "\u{feff}{writer.take_text()}"
}
