// A season's survey of 30 cats. Each sighting's name begins with its true cat, such as C07.
import test_tabs { BrowserTab, css, wait }
import ./casebook { Answer, Casebook }
import ./catalog { Catalog }
import ./lineup { candidates_of, lineups_of }
import ./marks { with_marks }
import ./outlook { Outlook }
import ./review { Review }
import ./sheet
import ./steps { correct, count_on, on_a_sheet, progress, say }
import ./when

const season: Str = embed "fixtures/season.csv"

test "a truthful ranger agrees the season at its 30 cats, in 55 lineups" {
  set_time_limit(240s)
  var casebook = Casebook(sheet.read("season", season)), saved = 0
  sightings = copy casebook.survey.sightings
  loop {
    review = Review.of(casebook)
    catalog = Catalog.of(review)
    outlook = Outlook.of(review, catalog)
    lineup = lineups_of(sightings, catalog, outlook).first() else {
      expect (saved, casebook.answers.size, catalog.unassigned.size) == (55, 508, 16)
      expect outlook.count.label() == "30" and outlook.is_agreed()
      return
    }

    expect not outlook.is_agreed()
    expect saved > 0 or (outlook.count.most, lineup.candidates) == (338, 50)
    marks = candidates_of(sightings, catalog, outlook, lineup.cat).map(it => {
      is_same = sightings[it.ours].id.first_bytes(3) == sightings[it.theirs].id.first_bytes(3)
      Answer { a: it.ours, b: it.theirs, verdict: if is_same { :same } else { :different } }
    })

    casebook = with_marks(review, catalog, outlook, marks)
    saved += 1
  }
}

test "a season with one camera an hour out is put right by its correction" with test_tabs {
  set_time_limit(120s)
  lines = season.lines().map(line => {
    if not line.contains(",Cam 2.5,") { return Text(line) }
    time = line.split(',').list()[4]
    line.replace(time, when.in_full((when.read(time) else panic("the season has times")) + 60))
  })

  tab = on_a_sheet(lines.join("\n"))
  expect count_on(tab).ends_with(" to 340 cats")
  expect progress(tab).contains(" 2,139 open questions.")
  correct(tab, "Cam 2.5", "60", "ahead")
  expect count_on(tab).ends_with(" to 338 cats")
  expect progress(tab).contains(" 2,035 open questions.")
}

fn is_in_view(tab: BrowserTab, target: Str, height: F64) -> Bool {
  box = tab.bounding_box(css(target))
  box.y >= -1.0 and box.y + box.height <= height + 1.0
}

test "the cat and the save stay in view beside 50 candidates, and the next lineup starts at its top"
    with test_tabs {
  set_time_limit(120s)
  (width, height) = each((1280, 800), (360, 740))
  tab = on_a_sheet(season)
  tab.resize(width, height)
  tab.click("Lineups")
  expect count_on(tab).ends_with(" to 338 cats") and tab.has_text(css(".subject"), " 50 candidates")
  for _ in 0..2 {
    tab.scroll_by(css(".subject"), 0.0, 2000.0)
    wait(1s)
    expect is_in_view(tab, ".subject", F64(height)) and is_in_view(tab, ".actions", F64(height))
    expect tab.bounding_box(css(".candidates")).y < -1000.0
    expect not tab.overflows_horizontally(css("html"))
  }

  tab.click("The rest are different")
  expect tab.is_visible("0 same, 50 different, 0 unmarked")
  say(tab, "Save these answers")
  expect tab.bounding_box(css(".candidates")).y > 0.0 and tab.is_focused(css(".lineup"))
}
