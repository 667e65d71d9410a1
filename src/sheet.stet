// Reads the rows of a CSV file, as a spreadsheet or an SMS gateway exports it.
import csv
import unicode

pub data BadSheet { message: Text }

// Columns are found by name in any case, and other columns are ignored. Pass each cell to `trim`.
pub fn read_rows<T: csv.Csv + Owned>(text: Str) -> List<T> fails BadSheet {
  decode_rows<T>(text) catch e {
    fail BadSheet {
      message: match e {
        csv.ParseError(problem) => "{problem}"
        csv.RecordError(problem) => "{problem}"
        BadSheet(problem) => problem.message
      },
    }
  }
}

// csv's own trimming would leave a no-break space or a line break, and so make two classes that
// look the same.
pub fn trim(edit cell: Text) {
  trimmed = unicode.trim(cell)
  if trimmed.size < cell.size { cell = Text(trimmed) }
}

fn decode_rows<T: csv.Csv + Owned>(text: Str) -> List<T> {
  var reader = csv.named_reader(text, csv.guess_separator(text)), rows = List<T>()
  reader.rename_columns(name => unicode.trim(name).lower_ascii())
  for name in csv.column_names<T>() {
    if not reader.names.has(name) { fail BadSheet { message: "it has no column called {name}" } }
  }

  while reader.next() {
    // A spreadsheet writes a row that's been cleared as a line of commas.
    if reader.row.all(cell => unicode.trim(cell).is_empty()) { continue }
    rows.push(reader.decode<T>())
  }

  rows
}
