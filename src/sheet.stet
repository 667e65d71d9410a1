// Reads the rows of a CSV file, as a spreadsheet or an SMS gateway exports it.
import csv
import unicode

pub data BadSheet { message: Text }

// Returns each row's cells in the columns with these names, which the header may have in any case.
// Other columns are ignored, whatever they're called.
pub fn read_rows(text: Str, names: [Str]) -> List<List<Text>> fails BadSheet {
  pick_columns(text, names) catch csv.ParseError(problem) { fail BadSheet { message: "{problem}" } }
}

fn pick_columns(text: Str, names: [Str]) -> List<List<Text>> {
  var reader = csv.reader(text, separator_of(text, names)), rows = List<List<Text>>()
  header = read_header(edit reader)
  columns = names.map(name => column_of(header, name))
  while next_filled_row(edit reader) {
    if reader.row.size != header.size {
      fail csv.ParseError { line: reader.line, kind: :wrong_cell_count }
    }

    // Ids and topics are compared as they're spelled. Trimming only ASCII would leave a no-break
    // space, and so part a reply from its question, or make two topics that look the same.
    rows.push(columns.map(column => Text(unicode.trim(reader.row[column]))))
  }

  rows
}

// The header decides, since a guess from the rows can be misled by empty ones, or by what a pupil
// has texted. If no separator gives any of the columns, the guess serves to say what's wrong.
fn separator_of(text: Str, names: [Str]) -> csv.Separator {
  separators: List<csv.Separator> = [',', ';', '\t', '|']
  var best = csv.guess_separator(text), most_found = 0
  for separator in separators {
    var reader = csv.reader(text, separator)
    header = read_header(edit reader) catch _ { continue }
    found = names.count(name => header.has(name))
    if found > most_found { (best, most_found) = (separator, found) }
  }

  best
}

fn read_header(edit reader: csv.Reader) -> List<Text> {
  if not next_filled_row(edit reader) { return [] }
  reader.row.map(name => unicode.trim(name).lower_ascii())
}

// A spreadsheet writes a row that's been cleared as a line of commas.
fn next_filled_row(edit reader: csv.Reader) -> Bool {
  while reader.next() {
    if reader.row.any(cell => not unicode.trim(cell).is_empty()) { return true }
  }

  false
}

fn column_of(header: [Text], name: Str) -> Size {
  if header.count(each => each == name) > 1 {
    fail BadSheet { message: "it has more than one column called {name}" }
  }

  header.find(name) else fail BadSheet { message: "it has no column called {name}" }
}
