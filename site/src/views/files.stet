// The menu that opens a survey, and saves the results.
import browser
import icons { Icon }
import json
import uploads
import widgets/dialog
import widgets/menus
import ../changes
import ../desk
import ../queue
import ../reports
import ../review { Checked }
import ../sample
import ../saving
import ../screens
import ../sheet { Problem, blank_words }
import ../survey { max_sightings }

// A sheet with the most sightings is far smaller than this.
const largest_file = 5_000_000

var is_opening = false
var problem: Text? = none

pub view SurveyMenu() {
  <menus.Menu class="ghost">
    view label() { <Icon name={icons.folder_open}/>"Survey" }
    <menus.MenuItem on.click={(@is_opening, @problem) = (true, none)}>
      "Open your own…"
    </menus.MenuItem>
    <menus.MenuItem on.click={download("review.json", json.encode(desk.casebook))}>
      "Save this review as a file"
    </menus.MenuItem>
    <menus.MenuItem on.click={start_over(Checked.fresh(desk.sheet_survey))}>
      "Start this survey over"
    </menus.MenuItem>
    <menus.MenuItem on.click={start_over(Checked.fresh(sample.survey()))}>
      "Load the sample"
    </menus.MenuItem>
  </menus.Menu>
}

pub view Downloads() {
  <div class="row">
    <button
      class="small"
      aria-label="Download the cats"
      on.click={download(
        "cats.csv",
        reports.cats_sheet(desk.corrected_survey, desk.profiles, desk.outlook),
      )}
    >
      <Icon name={icons.download}/>"Cats"
    </button>
    <button
      class="small"
      aria-label="Download the sightings"
      on.click={download("sightings.csv", reports.sightings_sheet(desk.casebook, desk.profiles))}
    >
      <Icon name={icons.download}/>"Sightings"
    </button>
  </div>
}

pub view UnreadableWarning() {
  <div class="alert warning unreadable" role="alert">
    <p>
      "The review that this browser had saved couldn't be read, so this is the sample survey. "
      "Download the saved text first, since this warning goes when you change anything."
    </p>
    <button
      class="small"
      on.click={
        if saving.unreadable_text() is some(text) { download("unreadable-review.json", text) }
      }
    >
      <Icon name={icons.download}/>"Download the saved text"
    </button>
  </div>
}

fn download(name: Str, text: Str) { Files.download(File([text], name)) }

pub view OpenDialog() {
  if @is_opening {
    <dialog.Dialog class="open" aria-label="Open a survey" on.close={@is_opening = false}>
      <h2>"Open your own survey"</h2>
      <p>
        "Choose a CSV file with a row for each sighting, up to {max_sightings.with_commas()}, or a review that was saved from this page. It stays on your device."
      </p>
      <dl>
        <dt>"Sighting"</dt><dd>"Its own number or name"</dd>
        <dt>"Camera"</dt><dd>"The camera's name"</dd>
        <dt>"Easting, Northing"</dt><dd>"Two columns for where that is, in meters (NZTM)"</dd>
        <dt>"Time"</dt><dd>"2026-05-03 21:14, or 3/05/2026 21:14 with the day first"</dd>
        <dt>"Markings"</dt><dd>"Such as “tabby; white socks; notched ear”"</dd>
        <dt>"Two more"</dt>
        <dd>
          "Each headed with a volunteer's name, for their nicknames. Leave it blank where they couldn't tell."
        </dd>
        <dt>"Also blank"</dt>
        <dd>
          "Marks alone, such as ? or a dash, and these words: {blank_words.join(", ")}. Any other word is a nickname."
        </dd>
      </dl>
      if @problem is some(message) { <p class="alert danger" role="alert">{message}</p> }
      <uploads.DropZone class="empty" on.files={open(value)}>
        <uploads.FileButton
          class="primary"
          accept=".csv,.tsv,.json"
          multiple={false}
          on.files={open(value)}
        >
          "Choose a file"
        </uploads.FileButton>
        "or drop it here"
      </uploads.DropZone>
      <footer>
        <button class="link" on.click={download("sample.csv", "\u{feff}{sample.text}")}>
          "Download the sample to copy"
        </button>
        <button on.click={@is_opening = false}>"Cancel"</button>
      </footer>
    </dialog.Dialog>
  }
}

action open(files: List<File>) {
  restart if running

  @problem = none
  opened = await read(files) catch Problem { message } {
    @problem = message
    return
  }

  // The dialog may have been canceled while the file was being read.
  if not @is_opening { return }
  @is_opening = false
  start_over(opened)
}

fn read(files: [File]) -> Checked fails Problem {
  [file] = files
    else fail Problem { message: "Open one file, with both volunteers' nicknames in it." }
  if Files.size(file) > largest_file {
    fail Problem { message: "That file is too large to be a survey." }
  }

  text = await Files.read_text(file)
    else fail Problem { message: "That isn't a text file. In a spreadsheet, save it as CSV UTF-8." }
  if text.trim().starts_with("\{") {
    return saving.read_checked(text)
      else fail Problem { message: "That isn't a review from this page, or it has been damaged." }
  }

  (title, _) = Files.name(file).cut_last('.')
  Checked.fresh(sheet.read(title, text))
}

action start_over(other: Checked) {
  skip if running

  if not changes.replace_if_untouched(other) {
    is_sure = await dialog.confirm(
      "Replace your work on {desk.corrected_survey.title}?",
      detail: "Undo can bring it back until you leave this page. To keep it for longer, first save the review as a file.",
      accept: "Replace it",
      is_destructive: true,
    )
    if not is_sure { return }
    changes.replace(other)
  }

  queue.start_afresh()
  screens.show(:questions)
}
