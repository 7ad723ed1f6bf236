// Which of the page's screens is showing.

pub table Screen | title: Str {
  questions      | "Questions"
  volunteers     | "Volunteers"
  catalog        | "Catalog"
  answers        | "Answers"
  sightings      | "Sightings"
}

pub var showing = Screen.questions

pub fn show(screen: Screen) { @showing = screen }
