import random
import test_tabs { css, open_tab }
import ./catalog { Catalog }
import ./helpers { review_of, seen }
import ./profile { profiles_of }
import ./steps { on_a_sheet, strays }
import ./tally { tally }

expect look_of("white bib; dark tabby; torn ear")
  == Look { coat: :tabby, features: [:bib, :notched_ear] }

expect look_of("black paws; no white bib; not ginger") == Look { coat: :unknown, features: [] }
expect look_of("tuxedo") == Look { coat: :black, features: [:bib, :socks] }

// The look of a sighting with this under Markings.
fn look_of(cell: Str) -> Look { Look.of(tally(cell.split_text("; ").map(it => Text(it)))) }

fn coat_of_cell(cell: Str) -> Coat { look_of(cell).coat }

test coat_of_cell {
  "white feet; black"      => :black
  "black; white feet"      => :black
  "white; black"           => :black
  "black; white"           => :black
  "white belly; tabby"     => :tabby
  "white chin; grey"       => :grey
  "black stripes; ginger"  => :ginger
  "white belly"            => :unknown
  "blurred"                => :unknown
  "white"                  => :white
  "dark grey"              => :grey
  "grey tabby"             => :grey
  "tabby with white socks" => :tabby
}

test "a cat is drawn in the coat that was noted most, and not in its belly's color" with test_tabs {
  tab = on_a_sheet(
    strays
      .replace("05-01 21:00,tabby", "05-01 21:00,tabby; white belly")
      .replace("05-02 21:00,tabby; white bib", "05-02 21:00,grey tabby; white belly")
      .replace("05-03 21:00,tabby; white bib", "05-03 21:00,tabby; white belly")
  )
  tab.click("Catalog")
  expect tab.attribute(css(".cat[aria-label='Tom / Rex'] .sketch"), "class") == "sketch tabby"
}

test "the sample's cats are drawn in their coats" with test_tabs {
  tab = open_tab("/")
  tab.click("Catalog")
  expect List
      .filled_by(19, i => tab.attribute(css(".cat:nth-child({i + 1}) .sketch"), "class") else "")
      .join(" ")
      .replace("sketch ", "")
    == "ginger black tabby tortoiseshell grey ginger black black grey tabby tortoiseshell white grey tabby black tabby black black black"
}

// What a marking says of the coat, worked out by hand. It's firm if it ends in a coat's name.
table Note      | marking: Str             | coat: Coat     | is_firm: Bool {
  black         | "black"                  | :black         | true
  tuxedo        | "tuxedo"                 | :black         | true
  dark_grey     | "dark grey"              | :grey          | true
  grey_tabby    | "grey tabby"             | :grey          | true
  ginger        | "ginger"                 | :ginger        | true
  tabby         | "tabby"                  | :tabby         | true
  tortie        | "tortie"                 | :tortoiseshell | true
  white         | "white"                  | :white         | true
  black_stripes | "black stripes"          | :black         | false
  socked_tabby  | "tabby with white socks" | :tabby         | false
  white_belly   | "white belly"            | :unknown       | false
  white_feet    | "white feet"             | :unknown       | false
  white_bib     | "white bib"              | :unknown       | false
  torn_ear      | "torn ear"               | :unknown       | false
  not_black     | "not black"              | :unknown       | false
}

// A cat has up to three sightings here, so a marking that's noted once is drawn.
type Notes = List<List<Note>> where 1 <= it.size <= 3

fn markings_in(notes: [Note]) -> List<Text> {
  Note.all.filter(it => notes.has(it)).map(it => Text(it.marking))
}

fn portrait_of(markings: [List<Text>]) -> Look {
  review = review_of(markings.map(it => seen("a/x", markings: it)))
  Look.of(profiles_of(review.casebook, Catalog.of(review))[0].usual_markings())
}

test "the order of the markings never changes a sighting's picture, or a cat's" (
  notes: Notes,
  seed: u16,
) {
  var rng = random.new(seed)
  markings = notes.map(it => markings_in(it))
  var shuffled = copy markings
  for i, edit it in shuffled {
    rng.shuffle(edit it)
    expect look_of(it.join("; ")) == look_of(markings[i].join("; "))
  }

  rng.shuffle(edit shuffled)
  expect portrait_of(shuffled) == portrait_of(markings)
}

test "a cat's coat is from a firm marking if it has one, and then from the one noted most" (
  notes: Notes,
) {
  var left = Note.all.filter(note => note.coat is not :unknown and notes.any(it => it.has(note)))
  if left.any(it => it.is_firm) { left.retain(it => it.is_firm) }
  most = left.map(note => notes.count(it => it.has(note))).max()
  left.retain(note => notes.count(it => it.has(note)) == most)
  in_order = [Coat.black, :grey, :ginger, :tabby, :tortoiseshell, :white]
  expect portrait_of(notes.map(it => markings_in(it))).coat
    == (in_order.first_where(coat => left.any(it => it.coat == coat)) else :unknown)
}
