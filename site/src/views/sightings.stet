// The screen with every sighting in a table, where one can be doubted or left unassigned.
import fields
import icons { Icon }
import extra/data_table { DataTable }
import widgets/menus
import widgets/toasts
import ../casebook { Standing }
import ../changes
import ../comparison
import ../desk
import ../naming { no_cat }
import ../when

// `on_sheet` is empty unless the time has been corrected.
data Row {
  position: Size,
  id: Text,
  time: Text,
  on_sheet: Text,
  camera: Text,
  markings: Text,
  first: Text,
  second: Text,
  cat: Text,
}

Row is fields.Fields

live rows = desk.time_order.map(position => row_for(position))

fn row_for(position: Size) -> Row {
  sighting = desk.corrected_survey.sightings[position]
  on_sheet = desk.sheet_survey.sightings[position].minute
  Row {
    position,
    id: sighting.id,
    time: when.in_full(sighting.minute),
    on_sheet: if on_sheet == sighting.minute { "" } else { when.in_full(on_sheet) },
    camera: sighting.camera.name,
    markings: sighting.markings.join(", "),
    first: sighting.nicknames.first,
    second: sighting.nicknames.second,
    cat: desk.profile_of(position)?.name else no_cat,
  }
}

pub view Sightings() {
  live columns = [
    data_table.column("id", "Sighting"),
    data_table.column("time", "Time", also_shows: ["on_sheet"]),
    data_table.column("camera", "Camera", filter: true),
    data_table.column("markings", "Markings", cell_class: "wrap"),
    data_table.column("first", desk.volunteers.first),
    data_table.column("second", desk.volunteers.second),
    data_table.column("cat", "Cat", filter: true),
    data_table.actions_column("Actions"),
  ]
  live table = data_table.table(@rows, row => "{row.position}", @columns)

  <section class="panel">
    <DataTable table={@table} label="Sightings">
      view cell(row, field) {
        match field {
          "actions" => <Actions position={row.position} id={row.id}/>
          "time" => <TimeCell row={row}/>
          "cat" => <CatCell row={row}/>
          else => "{@table.cell_text(row, field)}"
        }
      }
    </DataTable>
  </section>
}

view TimeCell(row: Row) {
  <span class="time-cell">
    {row.time}
    if not row.on_sheet.is_empty() {
      " " <small class="muted">"{row.on_sheet} on the sheet"</small>
    }
  </span>
}

view CatCell(row: Row) {
  <span class="cat-cell" class.muted={not desk.casebook.is_assigned(row.position)}>
    {row.cat}
    if desk.casebook.standings[row.position] is :doubted {
      " " <span class="badge warning">"Doubted"</span>
    }
  </span>
}

view Actions(position: Size, id: Str) {
  live standing = desk.casebook.standings[position]
  live is_named = desk.corrected_survey.sightings[position].is_named()

  <menus.Menu class="ghost icon small" aria-label="Actions for {id}">
    view label() { <Icon name={icons.ellipsis}/> }
    <menus.MenuItem
      disabled={not comparison.is_possible}
      on.click={comparison.show_with_any(position)}
    >
      "Compare with another"
    </menus.MenuItem>
    if @is_named and @standing is :as_sorted {
      <menus.MenuItem on.click={change(position, :doubted)}>
        "Doubt the volunteers on this one"
      </menus.MenuItem>
    } else if @is_named {
      <menus.MenuItem on.click={change(position, :as_sorted)}>
        "Put it back as the volunteers had it"
      </menus.MenuItem>
    } else if not desk.casebook.is_assigned(position) {
      <menus.MenuItem on.click={change(position, :as_sorted)}>
        "Count it as a cat of its own"
      </menus.MenuItem>
    }
    if desk.casebook.is_assigned(position) {
      <menus.MenuItem on.click={change(position, :unassigned)}>
        "Leave it unassigned"
      </menus.MenuItem>
    }
  </menus.Menu>
}

fn change(position: Size, standing: Standing) {
  answers_before = desk.casebook.answers.size
  changes.set_standing(position, standing)
  dropped = answers_before - desk.casebook.answers.size
  if dropped > 0 {
    toasts.show("That took back {dropped.with_noun("answer", "answers")} that joined it to a cat.")
  }
}
