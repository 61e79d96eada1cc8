// What the four CSV files share: reading them row by row, and reporting a mistake at its line.
import csv
import time { Date }
import unicode
import ./booking { Booking }
import ./collection { DarkDays, Id, Object }
import ./conditions
import ./days { Day }
import ./hours { Hours }
import ./showing { Lux, Showing }

pub const objects_file = "objects.csv"
pub const showings_file = "showings.csv"
pub const requests_file = "requests.csv"
pub const decisions_file = "decisions.csv"

// A mistake in one of the files, which the curator has to mend.
pub data Mistake { file: Text, message: Text }

Mistake is Shown {
  fn text(self) -> Text { "{@file}: {@message}" }
}

pub fn mistake_at(file: Str, line: Int, message: Str) -> Mistake {
  Mistake { file, message: "line {line}: {message}" }
}

// What's wrong with a row whose cells are each valid.
pub data BadRow { message: Text }

// Another encoding isn't guessed at, since a wrong guess would change the names in the conditions.
pub fn decode(file: Str, contents: [u8]) -> Text {
  if contents.find_invalid_utf8() is some(at) {
    line = 1 + contents[..at].count(byte => byte == '\n')
    fail mistake_at(file, line, "a character isn't in UTF-8, so save the file as CSV UTF-8")
  }

  contents.utf8_lossy()
}

// Every column is required, since a misspelled heading would otherwise pass for a default.
pub fn each_row(
  file: Str,
  text: Str,
  columns: [Text],
  visit: fn(csv.Reader) fails BadRow | csv.RecordError,
) {
  var line = 1
  {
    var reader = csv.named_reader(text, ',')
    line = reader.line
    reader.rename_columns(name => name.trim().lower_ascii().replace(" ", "_"))
    for column in columns {
      if not reader.names.has(column) { fail BadRow { message: "no column is named {column}" } }
    }

    while reader.next() {
      line = reader.line

      // Spreadsheets often end a file with rows of empty cells.
      if reader.row.any(cell => not cell.is_blank()) { visit(reader) }
    }
  } catch e {
    fail match e {
      BadRow(row) => mistake_at(file, line, row.message)
      csv.ParseError(problem) => mistake_at(file, problem.line, "{problem.kind.message()}")
      csv.RecordError(cell) => mistake_at(file, line, "{cell.column} {cell.message}")
    }
  }
}

// The columns that all the other files share.
pub data BookingRow is csv.Csv {
  object: Id,
  venue: Text,
  opens: Date,
  closes: Date,
  lux: Lux,
  hours: Hours,
  travel_days: DarkDays,
}

// `prefix` is what the names of its columns begin with in the file.
pub fn BookingRow.booking(self, prefix: Str = "") -> Booking {
  first = read_day("{prefix}opens", @opens)
  last = read_day("{prefix}closes", @closes)
  if last < first { fail BadRow { message: "it closes before it opens" } }

  showing = Showing { first, last, lux: @lux, hours: @hours, travel_days: @travel_days }
  Booking { object: @object, venue: on_one_line(@venue), showing }
}

// A row with a mistyped object isn't skipped, since its light would then go uncounted.
pub fn read_booking(
  reader: csv.Reader,
  cells: csv.RecordOptions,
  objects: Map<Text, Object>,
) -> Booking {
  row = reader.decode<BookingRow>(cells)
  if not objects.has(row.object) {
    fail BadRow { message: "{row.object} isn't in {objects_file}" }
  }

  row.booking()
}

pub fn read_day(column: Str, date: Date) -> Day {
  days.of_date(date) else fail BadRow { message: "{column} must be in the years 1800 to 2999" }
}

// Turns each line break into a space. The cell is then trimmed again, as it will be when it's read
// back from the decisions, or a venue that ended in a break would seem to have changed.
pub fn on_one_line(cell: Str) -> Text {
  var line = ""
  for char in cell.replace("\r\n", "\n").chars {
    line.push_char(
      if char is '\n'..='\r' | '\u{85}' | '\u{2028}' | '\u{2029}' { ' ' } else { char }
    )
  }

  line.trim()
}

// The longest name that the usual disks allow.
const max_name_bytes = 255

// A request's id names its file of conditions, and some disks can't tell capitals from small
// letters.
pub fn reserve_id(edit ids: Set<Text>, id: Str) {
  if conditions.file_name(id).size > max_name_bytes {
    fail BadRow { message: "{id} is too long for an id, which has to name a file" }
  }

  key = unicode.fold_simple(id)
  if ids.has(key) { fail BadRow { message: "{id} is listed twice" } }
  ids.add(key)
}
