// Undo and Redo, for each kind of change that the page can make.
import test_tabs { BrowserTab, css, open_tab, wait }
import ./casebook { Casebook }
import ./sample
import ./steps {
  act_on, click_each, correct, count_on, decide, on_a_sheet, open_file, rename, saved_casebook, say,
  set_speed, speed_field, strays,
}

with test_tabs

test "undoing a cat's name keeps the answer before it" {
  tab = open_tab("/")
  say(tab, "Different cats")
  rename(tab, "Gingernut / Big Red", "Biscuit")
  tab.click("Undo")
  expect tab.texts(css(".cat h3"))[0] == "Gingernut / Big Red" and count_on(tab) == "11 to 19 cats"
  tab.click("Redo")
  expect tab.texts(css(".cat h3"))[0] == "Biscuit"
}

// Each of these can be made once the ones above it have been.
type Change =
  | open_a_sheet
  | answer_a_question
  | compare_two
  | save_a_lineup
  | name_a_cat
  | drop_the_name
  | set_the_speed
  | correct_a_clock
  | correct_another
  | remove_a_correction
  | break_a_chain
  | doubt_an_agreement
  | reverse_an_answer
  | take_back_an_answer
  | doubt_a_sighting
  | leave_it_unassigned
  | put_it_back
  | start_over

fn make(tab: BrowserTab, change: Change) {
  match change {
    :open_a_sheet => open_file(tab, "Copy.csv", sample.text)
    :answer_a_question => tab.click("Different cats")
    :compare_two => decide(tab, "S05", "S53", "different")
    :save_a_lineup => click_each(tab, ["Lineups", "The rest are different", "Save these answers"])
    :name_a_cat => rename(tab, "Gingernut / Big Red", "Biscuit")
    :drop_the_name => rename(tab, "Biscuit", "")
    :set_the_speed => set_speed(tab, 6)
    :correct_a_clock => correct(tab, "Tītī Slope", "1440", "behind")
    :correct_another => correct(tab, "Lighthouse", "5", "ahead")
    :remove_a_correction => tab.click("Remove the correction for Lighthouse")
    :break_a_chain => {
      decide(tab, "S13", "S40", "same")
      tab.click("Take back answer 2")
    }
    :doubt_an_agreement => {
      decide(tab, "S24", "S51", "different")
      tab.click("Doubt S51")
    }
    :reverse_an_answer => click_each(tab, ["Answers", "Reverse answer 1"])
    :take_back_an_answer => tab.click("Take back answer 3")
    :doubt_a_sighting => act_on(tab, "S13", "Doubt the volunteers on this one")
    :leave_it_unassigned => act_on(tab, "S13", "Leave it unassigned")
    :put_it_back => act_on(tab, "S13", "Put it back as the volunteers had it")
    :start_over => click_each(tab, ["Survey", "Start this survey over", "Replace it"])
  }

  wait(1s)
}

test "each kind of change is one step of Undo, and one of Redo" {
  set_time_limit(120s)
  tab = open_tab("/")
  var versions: List<Casebook> = [Casebook(sample.survey())]
  for change in Change.all {
    make(tab, change)
    expect saved_casebook(tab) != versions.last()
    versions.push(saved_casebook(tab))
  }

  for version in reverse versions[..versions.size - 1] {
    tab.click("Undo")
    expect saved_casebook(tab) == version
  }

  expect tab.is_disabled("Undo")
  for version in versions[1..] {
    tab.click("Redo")
    expect saved_casebook(tab) == version
  }

  expect tab.is_disabled("Redo")
}

test "what's refused, or changes nothing, is no step of Undo and leaves Redo as it was" {
  tab = open_tab("/")
  decide(tab, "S05", "S53", "different")
  say(tab, "Same cat")
  tab.click("Undo")
  decide(tab, "S53", "S05", "different")
  rename(tab, "Gingernut / Big Red", "")
  decide(tab, "S20", "S37", "same")
  click_each(tab, ["Leave it as it was", "Close", "Redo"])
  expect count_on(tab) == "11 to 18 cats"
  click_each(tab, ["Undo", "Undo"])
  expect count_on(tab) == "10 to 19 cats" and tab.is_disabled("Undo")
}

test "Undo goes back 200 steps, and no further" {
  set_time_limit(120s)
  tab = on_a_sheet(strays)
  set_speed(tab, 6)
  for turn in 0..200 { tab.type(speed_field, "{7 + turn % 2} km/h") }
  for _ in 0..200 {
    expect tab.is_enabled("Undo")
    tab.click("Undo")
  }

  expect tab.is_disabled("Undo") and tab.value(speed_field) == "6"
}
