import test_tabs { css, open_tab }
import ../casebook { Casebook }
import ../helpers { casebook_of, same, seen }
import ../steps { count_on, decide, on_a_sheet, set_speed, speed_field, store_casebook, strays }

with test_tabs

// The distances are 6,332 m, 4,233 m and 4,384 m, and each time has a minute added for rounding.
test "the rejected journeys are listed and drawn, with who believed in them" {
  tab = open_tab("/")
  tab.click("Volunteers")
  expect tab.texts(css(".journeys .trip")) == [
    "6.3 km in 19 minutes, or 19.0 km/h",
    "4.2 km in 17 minutes, or 14.1 km/h",
    "4.4 km in 21 minutes, or 12.0 km/h",
  ]
  expect tab.texts(css(".journeys small")) == [
    "Aroha and Callum had these as one cat.",
    "Callum had these as one cat.",
    "Neither volunteer joined these.",
  ]

  set_speed(tab, 15)
  expect tab.texts(css(".journeys strong")) == ["S41 at Fence Line to S42 at Lighthouse"]
  expect tab.attribute(css(".rejected"), "d") == "M62 348L638 85"
  expect count_on(tab) == "8 to 19 cats"

  // With nothing against it, what both volunteers called Magpie and Tux is one cat again.
  set_speed(tab, 20)
  expect tab.is_visible("No journey is too fast at this speed.") and count_on(tab) == "7 to 17 cats"
}

// With the minute for rounding, the cat has 2 hours, so 2 m adds 0.001 km/h.
test "wherever a journey is shown, only a rejected one reads as over the top speed" {
  top_speed = each(1, 7, 19)
  (extra, pace) = each(
    (0, "{top_speed}.0"),
    (1, "just over {top_speed}"),
    (99, "just over {top_speed}"),
    (101, "{top_speed}.1"),
  )
  casebook = casebook_of([seen("a/x"), seen("a/y", east: top_speed * 2000 + extra, minute: 119)])
  tab = open_tab("/")
  store_casebook(tab, Casebook { ..casebook, top_speed })
  if extra == 0 {
    expect tab.has_text(css(".journey"), ", or {pace} km/h.")
    return
  }

  tab.click("Volunteers")
  expect tab.has_text(css(".trip"), ", or {pace} km/h")

  // This refusal is about a top speed that hasn't been set.
  joined = Casebook { ..casebook, top_speed: 20, answers: [same(0, 1)] }
  store_casebook(tab, joined)
  set_speed(tab, top_speed)
  expect tab.has_text(css(".apart"), ", or {pace} km/h, where the top speed is {top_speed} km/h.")
}

test "a top speed that contradicts an answer is refused, and the field goes back" {
  tab = open_tab("/")
  set_speed(tab, 15)
  decide(tab, "S15", "S16", "same")
  set_speed(tab, 5)
  expect tab.is_visible("That change would contradict your answers")
  tab.click("Leave it as it was")
  expect tab.value(speed_field) == "15"

  set_speed(tab, 5)
  tab.click("Take back answer 1")
  expect tab.value(speed_field) == "5" and count_on(tab) == "10 to 19 cats"
}

// Each of the four sightings at Gate is too far from each of the four at Hut.
test "twelve journeys are listed until all are asked for, and the map never draws more" {
  var sheet = Text(strays)
  for day in 2..=8 { sheet = sheet.replace("2026-05-0{day}", "2026-05-01") }
  tab = on_a_sheet(sheet)
  expect count_on(tab) == "3 to 4 cats"
  tab.click("Volunteers")
  expect tab.count(css(".journeys li")) == 12 and tab.count(css(".rejected")) == 12
  tab.click("Show all 16")
  expect tab.count(css(".journeys li")) == 16 and tab.count(css(".rejected")) == 12
  expect not tab.is_visible("Show all 16")
}
