// The example in README.md has to run as it's shown there.
import csv
import test_tabs { css }
import ./steps { count_on, last_download, on_a_sheet, progress, say, strays }

const readme: Str = embed "../../README.md"

// Whether README.md has a paragraph of just these lines.
fn shows(lines: [Text]) -> Bool { readme.contains("\n\n{lines.join("\n")}\n\n") }

fn as_a_table(rows: [List<Text>]) -> List<Text> {
  lines = rows.map(row => "|{row.join("|")}|")
  lines[..1] + ["|" + "-|".repeat(rows[0].size)] + lines[1..]
}

test "README.md's example goes from its sheet to its download" with test_tabs {
  expect shows(strays.lines().map(line => "    {line}"))
  tab = on_a_sheet(strays)
  expect count_on(tab) == "3 to 4 cats" and tab.texts(css(".stamp b")) == ["U1", "X1"]
  say(tab, "Different cats")
  expect count_on(tab) == "4 cats" and progress(tab).starts_with("1 pair of lookalikes to check.")
  tab.click("Check them in Lineups")
  expect tab.texts(css(".subject h2")) == ["Tom / Rex"]
  tab.click("Mark X1 same")
  say(tab, "Save these answers")
  expect count_on(tab) == "3 cats" and progress(tab).starts_with("Agreed.")
  tab.click("Catalog")
  tab.click("Download the cats")
  expect shows(as_a_table(csv.rows(last_download(tab), ',')))
}
