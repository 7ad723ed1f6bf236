// Splits a sheet's text into rows of cells.
part of sheet

const separators: List<csv.Separator> = [',', ';', '|', '\t']

// Every cell is single spaced. Blank lines are kept, so that a row has the number that a
// spreadsheet shows beside it.
fn rows_of(text: Str) -> List<List<Text>> fails Problem {
  lines = lines_of(text)

  // CSV lets a quoted cell run on over line breaks to the next quote, so two ditto marks would
  // swallow the rows between them.
  if lines.find_where(leaves_a_quote_open) is some(index) {
    fail Problem {
      message: "Row {index + 1}: a quoted cell starts here and runs past a line break. A ditto mark (\") can cause this, so write each cell out in full, on one line.",
    }
  }

  separator = separator_in(lines.first() else "") else csv.guess_separator(text)
  repaired = csv.repair(text, separator)
  var reader = csv.reader_with_blank_lines(repaired, separator), rows = List<List<Text>>()
  while reader.next() catch error { fail Problem { message: "That isn't a CSV file: {error}." } } {
    rows.push(reader.row.map(cell => single_spaced(cell)))
  }

  rows
}

// A CSV file's lines can end in any of these ways.
fn lines_of(text: Str) -> List<Text> {
  plain = text.replace("\r\r\n", "\n").replace("\r\n", "\n").replace("\r", "\n")
  plain.lines().map(line => Text(line))
}

// Whether a quoted cell starts on this line and doesn't end there. An open quote can hide which
// separator the sheet has, so each is tried. A wrong one can't turn down a good line, whose quotes
// come in pairs.
fn leaves_a_quote_open(line: Text) -> Bool {
  line.has('"') and separators.any(separator => {
    _ = csv.rows(line, separator) catch error { return error.kind is :unclosed_quote }
    false
  })
}

// A guess could take the tabs inside cells for separators, so this looks for the one that leaves a
// known heading in a cell of its own.
fn separator_in(header: Str) -> csv.Separator? {
  separators.first_where(it => header.split(it).any(cell => key_of(cell) == key_of(id_heading)))
}
