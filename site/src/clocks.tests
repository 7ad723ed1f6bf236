import json
import ./casebook { Casebook }
import ./helpers { casebook_of, seen, with_correction }

fn two_cameras() -> Casebook {
  casebook_of([seen("a/", minute: 100), seen("a/", east: 9, minute: 130), seen("a/", minute: 160)])
}

fn times_in(casebook: Casebook) -> List<Int> { casebook.corrected().sightings.map(it => it.minute) }

test "a correction moves just its camera's sightings, and is counted from the sheet's times" {
  behind = with_correction(two_cameras(), "0,0", 60)
  expect times_in(behind) == [160, 130, 220]
  expect times_in(with_correction(behind, "0,0", -5)) == [95, 130, 155]
  expect times_in(with_correction(behind, "9,0", -30)) == [160, 100, 220]
  expect with_correction(behind, "0,0", 0) == two_cameras()
}

test "a correction can reach the first or the last time that a sheet could have, but not pass it" {
  (minute, furthest, too_far) = each((30, -30, -31), (when.latest - 30, 30, 31))
  fresh = casebook_of([seen("a/", minute: 5000), seen("a/", minute: minute)])
  var casebook = with_correction(fresh, "0,0", furthest)
  expect not casebook.correct_clock("0,0", too_far)
  expect times_in(casebook) == [5000 + furthest, minute + furthest]
}

test "saved text with a correction that couldn't have been set is unreadable" {
  saved = json.encode(with_correction(two_cameras(), "0,0", -100))
  expect times_in(json.decode<Casebook>(saved)) == [0, 130, 60]
  expect json.try_decode<Casebook>(saved.replace("-100", each("-101", "1441", "1.5"))) is none
}

expect ["0", " 60 ", "060", "1440", "1,440"].filter_map(read_minutes) == [0, 60, 60, 1440, 1440]

test "only a whole number from 0 to 1,440 is read as minutes" {
  typed =
    each("", " ", "1441", "1,441", "-5", "1.5", "1,5", "1,44", ",", "1e3", "1:00", "9".repeat(30))
  expect read_minutes(typed) is none
}

expect [describe("Gate", 1), describe("Hut", -1440)]
  == ["Gate: 1 minute behind", "Hut: 1,440 minutes ahead"]
