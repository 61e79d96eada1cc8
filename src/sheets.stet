// The CSV files that a curator keeps in a spreadsheet.
import csv
import ./collection { Allowance, Care, DarkDays, Id, Object }
import ./days { Years }

pub const objects_file = "objects.csv"

// A mistake in one of the files, which the curator has to mend.
pub data Mistake { file: Text, message: Text }

Mistake is Shown {
  fn text(self) -> Text { "{@file}: {@message}" }
}

data ObjectRow is csv.Csv {
  id: Id,
  title: Text,
  medium: Text,
  group: Text,
  allowance: Allowance,
  years: Years,
  rest_days: DarkDays,
}

// A record, with the line of its file on which it starts.
data Numbered<T> { line: Int, row: T }

// Every column is required, since a misspelled heading would otherwise pass for a default.
fn read_rows<T: csv.Csv + Owned>(file: Str, text: Str) -> List<Numbered<T>> {
  var rows = List<Numbered<T>>()
  {
    var reader = csv.named_reader(text, ',')
    reader.rename_columns(name => name.trim().lower_ascii().replace(" ", "_"))
    for column in csv.column_names<T>() {
      if not reader.names.has(column) {
        fail Mistake { file, message: "no column is named {column}" }
      }
    }

    options = csv.RecordOptions { trim_cells: true, unescape_formulas: true }
    while reader.next() {
      // Spreadsheets often end a file with rows of empty cells.
      if reader.row.all(cell => cell.is_blank()) { continue }
      rows.push(Numbered { line: reader.line, row: reader.decode<T>(options) })
    }
  } catch e {
    fail match e {
      Mistake(mistake) => mistake
      csv.ParseError(problem) => mistake_at(file, problem.line, "{problem.kind.message()}")
      csv.RecordError(cell) => mistake_at(file, cell.line, "{cell.column} {cell.message}")
    }
  }

  rows
}

fn mistake_at(file: Str, line: Int, message: Str) -> Mistake {
  Mistake { file, message: "line {line}: {message}" }
}

pub fn read_objects(text: Str) -> Map<Text, Object> {
  var objects = Map<Text, Object>()
  for Numbered { line, row } in read_rows<ObjectRow>(objects_file, text) {
    if objects.has(row.id) {
      fail mistake_at(objects_file, line, "{row.id} is listed twice")
    }

    care = Care { allowance: row.allowance, years: row.years, rest_days: row.rest_days }
    objects[row.id] = Object {
      id: row.id,
      title: row.title,
      medium: row.medium,
      group: row.group,
      care,
    }
  }

  objects
}
