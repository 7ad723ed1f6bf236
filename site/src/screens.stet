// Which of the page's screens is showing.

pub table Screen | title: Str {
  questions      | "Questions"
  lineups        | "Lineups"
  volunteers     | "Volunteers"
  catalog        | "Catalog"
  answers        | "Answers"
  sightings      | "Sightings"
}

pub var showing = Screen.questions
pub var is_help_open = false

pub fn show(screen: Screen) { @showing = screen }

pub fn show_help(is_shown: Bool) { @is_help_open = is_shown }
