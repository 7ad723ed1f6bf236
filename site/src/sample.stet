// The survey that the page opens with. Its place, its people and its cats are made up.
import ./sheet
import ./survey { Survey }

pub const text: Str = embed "sample.csv"

pub fn survey() -> Survey {
  sheet.read("Shearwater Peninsula (a sample)", text) catch problem { panic("{problem.message}") }
}
