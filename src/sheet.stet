// Reads the rows of a CSV file, as a spreadsheet or an SMS gateway exports it.
import csv
import unicode

pub data BadSheet { message: Text }

// Columns are found by name in any case, and other columns are ignored. Pass each cell to `trim`.
pub fn read_rows<T: csv.Csv + Owned>(text: Str) -> List<T> fails BadSheet {
  decode_rows<T>(text) catch e {
    fail BadSheet {
      message: match e {
        csv.ParseError(problem) => "{problem}"
        csv.RecordError(problem) => "{problem}"
        BadSheet(problem) => problem.message
      },
    }
  }
}

// csv's own trimming would leave a no-break space or a line break, and so make two classes that
// look the same.
pub fn trim(edit cell: Text) {
  trimmed = unicode.trim(cell)
  if trimmed.size < cell.size { cell = Text(trimmed) }
}

fn open(text: Str, separator: csv.Separator) -> csv.Reader {
  var reader = csv.named_reader(text, separator)
  reader.rename_columns(name => unicode.trim(name).lower_ascii())
  reader
}

// The header decides, since a guess from the rows can be misled by what a pupil has texted. If no
// separator gives all of the columns, the guess serves to say which one is missing.
fn separator_of<T: csv.Csv>(text: Str) -> csv.Separator {
  separators: List<csv.Separator> = [',', ';', '\t', '|']
  for separator in separators {
    reader = open(text, separator) catch _ { continue }
    if csv.column_names<T>().all(name => reader.names.has(name)) { return separator }
  }

  csv.guess_separator(text)
}

fn decode_rows<T: csv.Csv + Owned>(text: Str) -> List<T> {
  var reader = open(text, separator_of<T>(text)), rows = List<T>()
  for name in csv.column_names<T>() {
    if not reader.names.has(name) { fail BadSheet { message: "it has no column called {name}" } }
  }

  while reader.next() {
    // A spreadsheet writes a row that's been cleared as a line of commas.
    if reader.row.all(cell => unicode.trim(cell).is_empty()) { continue }
    rows.push(reader.decode<T>())
  }

  rows
}
