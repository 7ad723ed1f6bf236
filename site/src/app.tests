import json
import test_tabs { BrowserTab, css, open_tab, wait }
import ./casebook { Casebook }
import ./helpers { same }
import ./sample
import ./steps {
  asked, count_on, decide, last_download, pictured, progress, rule_out_lookalikes, saved_text, say,
  store_text,
}

with test_tabs

// The sample's nicknames cross into 19 groups, in 7 clusters. Three clusters each have an
// impossible journey, so they're two cats at the least.
test "the page opens on the sample, with its range and its most consequential question" {
  tab = open_tab("/")
  expect count_on(tab) == "10 to 19 cats"
  expect tab.is_visible("At least 10, and perhaps 9 more. 13 open questions.")
  expect (tab.count(css(".head.certain")), tab.count(css(".head.possible"))) == (10, 9)
  expect asked(tab) == ["Hokey Pokey / Socks", "Hokey Pokey / Stripes"]
  expect tab.is_visible("Aroha called them both Hokey Pokey. Callum called them Socks and Stripes.")
  expect tab.texts(css(".choice small")) == ["leaves 10 to 18", "leaves 11 to 19"]
}

test "each answer narrows the count as its button says, until it's agreed" {
  tab = open_tab("/")
  for turn in 0..13 {
    if not tab.is_visible("Same cat") { break }
    promised = tab.texts(css(".choice small"))[turn % 2]
    say(tab, ["Same cat", "Different cats"][turn % 2])
    expect "leaves {count_on(tab)}" == "{promised} cats"
  }

  expect count_on(tab) == "13 cats" and tab.is_visible("12 pairs of lookalikes to check")
  rule_out_lookalikes(tab)
  expect tab.is_visible("Agreed: 13 cats")
  expect tab.count(css(".head.possible")) == 0 and tab.count(css(".head")) == 19
  expect tab.has_text(css(".finished"), "3 sightings are unassigned")
}

test "a double click answers only one question" {
  tab = open_tab("/")
  tab.double_click("Same cat")
  wait(1s)
  expect count_on(tab) == "10 to 18 cats"
}

test "a question that's put off waits until the others are done" {
  tab = open_tab("/")
  first = asked(tab)
  tab.click("Ask me later")
  expect asked(tab) == ["Tiger / Stripes", "Hokey Pokey / Stripes"]
  for _ in 0..12 {
    expect asked(tab) != first
    say(tab, "Different cats")
  }

  expect asked(tab) == first and tab.is_disabled("Ask me later")
}

test "a later question can be picked out and answered first" {
  tab = open_tab("/")
  tab.click(css(".up-next button", showing: "Pavlova"))
  expect tab.is_visible(
    "Aroha called S12 Pavlova, and couldn't place S14. Callum called them both Patchwork."
  )
  say(tab, "Same cat")
  expect asked(tab) == ["Hokey Pokey / Socks", "Hokey Pokey / Stripes"]
}

test "answers can be undone and redone, and are there after a reload" {
  tab = open_tab("/")
  expect tab.is_disabled("Undo") and tab.is_disabled("Redo")
  say(tab, "Different cats")
  say(tab, "Same cat")
  tab.click("Undo")
  expect count_on(tab) == "11 to 19 cats"
  tab.click("Redo")
  tab.reload()
  expect count_on(tab) == "11 to 18 cats"
  expect progress(tab).contains("Before your answers: 10 to 19.")
}

// A test can't kill its browser. This is the one area that Stet brings back after that.
test "an answer is saved where it outlasts a crash" {
  tab = open_tab("/")
  say(tab, "Same cat")
  expect tab.stored(:unsent, "casebook") is not none
}

test "a review that an earlier version saved is carried on, or is said to be unreadable" {
  (earlier, tab) = (open_tab("/", browser: "earlier"), open_tab("/"))
  say(earlier, "Different cats")
  tab.store(:local, "casebook", "damaged")
  tab.reload()
  expect count_on(tab) == "10 to 19 cats" and tab.has_text(css(".alert"), "couldn't be read")

  tab.store(:local, "casebook", saved_text(earlier))
  tab.reload()
  expect count_on(tab) == "11 to 19 cats" and tab.count(css(".alert")) == 0
  say(tab, "Same cat")
  tab.reload()
  expect count_on(tab) == "11 to 18 cats"
}

test "two tabs share one review, and neither can undo the other's work" {
  (one, other) = (open_tab("/"), open_tab("/"))
  say(one, "Different cats")
  say(other, "Same cat")
  expect count_on(one) == "11 to 18 cats" and count_on(other) == "11 to 18 cats"
  expect one.is_disabled("Undo") and not other.is_disabled("Undo")
}

// Another tab answers a question while this one is frozen, and so doesn't hear of it. Returns what
// that tab saved.
fn answer_unheard(tab: BrowserTab) -> Text? {
  other = open_tab("/", browser: "other")
  decide(other, "S05", "S53", "different")
  theirs = saved_text(other)
  store_text(tab, theirs, is_heard: false)
  theirs
}

test "a tab that missed another's answer doesn't erase it" {
  tab = open_tab("/")
  theirs = answer_unheard(tab)
  say(tab, "Same cat")
  expect saved_text(tab) == theirs and count_on(tab) == "11 to 19 cats"
  expect tab.screen().contains("Another tab had changed this review")
  say(tab, "Same cat")
  expect count_on(tab) == "11 to 18 cats"
}

// app.stet claims that these three are the only ways to save.
test "no change, Undo or Redo is saved over work that the tab hasn't seen" {
  tab = open_tab("/")
  for _ in 0..2 { say(tab, "Same cat") }
  tab.click("Undo")
  theirs = answer_unheard(tab)
  say(tab, each("Different cats", "Undo", "Redo"))
  expect saved_text(tab) == theirs and count_on(tab) == "11 to 19 cats"
  expect tab.is_disabled("Undo") and tab.is_disabled("Redo")
}

test "a saved review that contradicts itself isn't believed" {
  tab = open_tab("/")
  say(tab, "Same cat")
  saved = saved_text(tab) else panic("an answer is saved")
  store_text(tab, saved.replace(`"a":28,"b":45`, `"a":14,"b":15`))
  tab.reload()
  expect count_on(tab) == "10 to 19 cats"
  expect tab.has_text(css(".alert"), "couldn't be read")
}

test "a saved review that doesn't fit its survey isn't believed, and isn't erased" {
  tab = open_tab("/")
  say(tab, "Same cat")
  saved = saved_text(tab) else panic("an answer is saved")
  (right, wrong) = each((`"b":45`, `"b":54`), (`"standings":["as_sorted",`, `"standings":[`))
  damaged = saved.replace(right, wrong)
  store_text(tab, damaged)
  tab.reload()
  expect count_on(tab) == "10 to 19 cats" and tab.has_text(css(".alert"), "couldn't be read")
  say(tab, "Different cats")
  expect tab.stored(:unsent, "casebook.unread") == damaged
}

fn download_unreadable(tab: BrowserTab) -> Text {
  expect tab.has_text(css(".alert"), "couldn't be read")
  tab.click("Download the saved text")
  last_download(tab)
}

test "a saved review that has been cut short can be downloaded as it is" {
  tab = open_tab("/")
  for _ in 0..2 { say(tab, "Same cat") }
  expect not tab.is_visible("Download the saved text")
  saved = saved_text(tab) else panic("an answer is saved")
  cut = saved.first_bytes(saved.size - 5)
  store_text(tab, cut)
  tab.reload()
  expect download_unreadable(tab) == cut
}

test "wherever the warning comes from, its download is the text that couldn't be read" {
  contradiction = json.encode(Casebook { ..Casebook(sample.survey()), answers: [same(14, 15)] })
  text = each(contradiction, "\u{feff} Kōwhai 🐈\r\n", "")
  tab = open_tab("/")
  match each("this version", "an earlier version", "another tab", "since replaced") {
    "this version" => {
      tab.store(:local, "casebook", "older")
      tab.store(:unsent, "casebook.unread", "older")
      store_text(tab, text)
      tab.reload()
    }
    "an earlier version" => {
      tab.store(:local, "casebook", text)
      tab.reload()
    }
    "another tab" => store_text(tab, text)
    else => {
      // Another tab has put the text aside and saved over it, while this one was frozen.
      store_text(tab, text)
      tab.store(:unsent, "casebook.unread", text, is_heard: false)
      _ = answer_unheard(tab)
    }
  }

  expect download_unreadable(tab) == text
}

test "each sighting is shown with its camera and time, and sketched from its own markings" {
  tab = open_tab("/")
  expect tab.texts(css(".stamp span"))
    == ["S29 Old Quarry", "16 May 2026, 04:09", "S46 Rātā Saddle", "23 May 2026, 22:19"]
  expect tab.count(css(".pair .sketch.tabby")) == 2
  parts = [
    ".left .bib", ".left .socks", ".left .rings", ".right .bib", ".right .rings", ".right .notched",
  ]
  expect parts.map(part => tab.count(css(part))) == [1, 1, 0, 0, 1, 1]
}

test "the keys answer a question only while it's showing, and a held key answers once" {
  tab = open_tab("/")
  tab.key_down("d")
  wait(1s)
  tab.key_repeat("d")
  tab.key_up("d")
  expect count_on(tab) == "11 to 19 cats"

  tab.press("?")
  tab.press("s")
  tab.click("Got it")
  tab.click("Volunteers")
  tab.press("s")
  expect count_on(tab) == "11 to 19 cats"
  tab.press("control+z")
  expect count_on(tab) == "10 to 19 cats"
}

test "the keys put a question off, answer the next, undo and redo that, and open Compare" {
  tab = open_tab("/")
  tab.press("l")
  expect asked(tab) == ["Tiger / Stripes", "Hokey Pokey / Stripes"]
  tab.press("s")
  expect count_on(tab) == "10 to 18 cats"
  tab.press("control+z")
  expect count_on(tab) == "10 to 19 cats"
  tab.press("control+shift+z")
  expect count_on(tab) == "10 to 18 cats"
  tab.press("c")
  expect pictured(tab) == ["S01", "S02"]
}

test "a browser that can't save says so" {
  tab = open_tab("/")
  tab.set_storage_full(true)
  say(tab, "Same cat")
  expect tab.screen().contains("couldn't be saved")

  // The work carries on, and is all saved once there's room.
  say(tab, "Same cat")
  tab.set_storage_full(false)
  say(tab, "Same cat")
  tab.reload()
  expect count_on(tab) == "10 to 16 cats"
}

test "no random session makes the page panic" {
  set_time_limit(120s)
  open_tab("/").run_random_steps(120)
}

test "no screen is wider than a phone" {
  tab = open_tab("/")
  tab.resize(360, 740)
  say(tab, "Same cat")
  for screen in ["Lineups", "Volunteers", "Catalog", "Answers", "Sightings", "Questions"] {
    tab.click(screen)
    expect not tab.overflows_horizontally(css("html"))
    expect not tab.overflows_horizontally(css(".screen-bar"))
  }
}
