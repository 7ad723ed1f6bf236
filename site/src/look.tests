import test_tabs { css, open_tab }
import ./steps { on_a_sheet, strays }

expect Look.of(["white bib", "dark tabby", "torn ear"])
  == Look { coat: :tabby, marks: [:bib, :notched_ear] }

expect Look.of(["black paws", "no white bib", "not ginger"]) == Look { coat: :unknown, marks: [] }
expect Look.of(["tuxedo"]) == Look { coat: :black, marks: [:bib, :socks] }

// The look of a sighting with this under Markings.
fn look_of(cell: Str) -> Look { Look.of(cell.split_text("; ").map(it => Text(it))) }

fn coat_of_cell(cell: Str) -> Coat { look_of(cell).coat }

test coat_of_cell {
  "white feet; black"      => :black
  "black; white feet"      => :black
  "white; black"           => :black
  "black; white"           => :black
  "white belly; tabby"     => :tabby
  "white chin; grey"       => :grey
  "black stripes; ginger"  => :ginger
  "white belly"            => :unknown
  "blurred"                => :unknown
  "white"                  => :white
  "dark grey"              => :grey
  "grey tabby"             => :grey
  "tabby with white socks" => :tabby
}

test "a cat is drawn in the coat that was noted most, and not in its belly's color" with test_tabs {
  tab = on_a_sheet(
    strays
      .replace("05-01 21:00,tabby", "05-01 21:00,tabby; white belly")
      .replace("05-02 21:00,tabby; white bib", "05-02 21:00,grey tabby; white belly")
      .replace("05-03 21:00,tabby; white bib", "05-03 21:00,tabby; white belly")
  )
  tab.click("Catalog")
  expect tab.attribute(css(".cat[aria-label='Tom / Rex'] .sketch"), "class") == "sketch tabby"
}

test "the sample's cats are drawn in their coats" with test_tabs {
  tab = open_tab("/")
  tab.click("Catalog")
  expect List
      .filled_by(19, i => tab.attribute(css(".cat:nth-child({i + 1}) .sketch"), "class") else "")
      .join(" ")
      .replace("sketch ", "")
    == "ginger black tabby tortoiseshell grey ginger black black grey tabby tortoiseshell white grey tabby black tabby black black black"
}
