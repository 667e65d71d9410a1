// Reads the rows of a CSV file, as a spreadsheet or an SMS gateway exports it.
import csv
import unicode

pub data BadSheet { message: Text }

// Columns are found by name in any case, other columns are ignored, and cells are trimmed.
pub fn read_rows<T: csv.Csv + Owned>(text: Str) -> List<T> fails BadSheet {
  decode_rows<T>(text) catch e {
    fail BadSheet {
      message: match e {
        csv.ParseError(problem) => "{problem}"
        csv.RecordError(problem) => "{problem}"
        BadSheet(problem) => problem.message
      },
    }
  }
}

fn decode_rows<T: csv.Csv + Owned>(text: Str) -> List<T> {
  var reader = csv.named_reader(text, csv.guess_separator(text)), rows = List<T>()
  reader.rename_columns(name => unicode.trim(name).lower_ascii())
  for name in csv.column_names<T>() {
    if not reader.names.has(name) { fail BadSheet { message: "it has no column called {name}" } }
  }

  while reader.next() {
    // A spreadsheet writes a row that's been cleared as a line of commas.
    if reader.row.all(cell => cell.is_blank()) { continue }
    rows.push(reader.decode<T>(csv.RecordOptions { trim_cells: true }))
  }

  rows
}
