// The CSV files: three that a curator keeps in a spreadsheet, and one of her decisions.
import csv
import time { Date }
import unicode
import ./booking { Booking, Request }
import ./collection { Allowance, Care, DarkDays, Id, Object }
import ./conditions
import ./days { Day, Years }
import ./decision { Decision, Outcome }
import ./hours { Hours }
import ./ledger
import ./rotation
import ./showing { Lux, Showing }

pub const objects_file = "objects.csv"
pub const showings_file = "showings.csv"
pub const requests_file = "requests.csv"
pub const decisions_file = "decisions.csv"

// A mistake in one of the files, which the curator has to mend.
pub data Mistake { file: Text, message: Text }

Mistake is Shown {
  fn text(self) -> Text { "{@file}: {@message}" }
}

data ObjectRow is csv.Csv {
  id: Id,
  title: Text,
  medium: Text,
  group: Text,
  allowance: Allowance,
  years: Years,
  rest_days: DarkDays,
}

// The columns that all the other files share.
data BookingRow is csv.Csv {
  object: Id,
  venue: Text,
  opens: Date,
  closes: Date,
  lux: Lux,
  hours: Hours,
  travel_days: DarkDays,
}

data RequestRow is csv.Csv { id: Id }
data DecisionRow is csv.Csv { request: Id, outcome: Outcome, decided_on: Date }

// What a decision's request asked for. Older files lack these columns, and their decisions are
// saved again with the cells blank.
data AskedRow is csv.Csv {
  asked_object: Id,
  asked_venue: Text,
  asked_opens: Date,
  asked_closes: Date,
  asked_lux: Lux,
  asked_hours: Hours,
  asked_travel_days: DarkDays,
}

// A rotation has a row for each turn, and each says how many there are, so that none can go missing
// unnoticed. These cells are blank in other rows, and older files lack the columns.
data TurnRow is csv.Csv { turn: Int? = none, turns: Int? = none }

// One row of decisions.csv.
data SavedRow {
  line: Int,
  made: DecisionRow,
  decided_on: Day,
  booking: Booking,
  asked: Booking?,
  place: TurnRow,
}

// What's wrong with a row whose cells are each valid.
type BadRow { message: Text }

const typed_cells = csv.RecordOptions { trim_cells: true }

// `write_decisions` marks the cells that a spreadsheet would run as formulas.
const saved_cells = csv.RecordOptions { trim_cells: true, unescape_formulas: true }

// Another encoding isn't guessed at, since a wrong guess would change the names in the conditions.
pub fn decode(file: Str, contents: [u8]) -> Text {
  if contents.find_invalid_utf8() is some(at) {
    line = 1 + contents[..at].count(byte => byte == '\n')
    fail mistake_at(file, line, "a character isn't in UTF-8, so save the file as CSV UTF-8")
  }

  contents.utf8_lossy()
}

// Every column is required, since a misspelled heading would otherwise pass for a default.
fn each_row(
  file: Str,
  text: Str,
  columns: [Text],
  visit: fn(csv.Reader) fails BadRow | csv.RecordError,
) {
  // The decisions may have a venue that was saved before such cells were refused.
  if file != decisions_file and line_of_stray_quote(text) is some(start) {
    fail mistake_at(file, start, stray_quote_message)
  }

  var line = 1
  {
    var reader = csv.named_reader(text, ',')
    line = reader.line
    reader.rename_columns(name => name.trim().lower_ascii().replace(" ", "_"))
    for column in columns {
      if not reader.names.has(column) { fail BadRow { message: "no column is named {column}" } }
    }

    while reader.next() {
      line = reader.line

      // Spreadsheets often end a file with rows of empty cells.
      if reader.row.any(cell => not cell.is_blank()) { visit(reader) }
    }
  } catch e {
    fail match e {
      BadRow(row) => mistake_at(file, line, row.message)
      csv.ParseError(problem) => mistake_at(file, problem.line, "{problem.kind.message()}")
      csv.RecordError(cell) => mistake_at(file, line, "{cell.column} {cell.message}")
    }
  }
}

const stray_quote_message =
  "a quote mark (\") joins this row to the next. If it's a ditto mark, write the words in full"

// Two ditto marks read as one quoted cell, which hides the rows between them. That cell begins with
// whatever ended the first mark's own. Returns the line on which the first such row begins.
fn line_of_stray_quote(text: Str) -> Int? {
  if not text.has('"') { return none }

  // This reader takes rows of any length, since the marks may be in different columns.
  unspaced = text.replace(" ", "").replace("\t", "")
  var reader = csv.reader(unspaced, ',')

  // Any other mistake is reported when the rows are read.
  while (reader.next() catch _ { false }) {
    if reader.row.any(
      cell => cell.get(0) is some(',' | '\r' | '\n') and (cell.has('\r') or cell.has('\n'))
    ) {
      return reader.line
    }
  }

  none
}

fn mistake_at(file: Str, line: Int, message: Str) -> Mistake {
  Mistake { file, message: "line {line}: {message}" }
}

// Turns each line break into a space. The cell is then trimmed again, as it will be when it's read
// back from the decisions, or a venue that ended in a break would seem to have changed.
fn on_one_line(cell: Str) -> Text {
  var line = ""
  for char in cell.replace("\r\n", "\n").chars {
    line.push_char(
      if char is '\n'..='\r' | '\u{85}' | '\u{2028}' | '\u{2029}' { ' ' } else { char }
    )
  }

  line.trim()
}

pub fn read_objects(text: Str) -> Map<Text, Object> {
  claim if succeeds { ledger.is_keyed_by_id(result) }

  var objects = Map<Text, Object>()
  each_row(objects_file, text, csv.column_names<ObjectRow>(), reader => {
    row = reader.decode<ObjectRow>(typed_cells)
    if objects.has(row.id) { fail BadRow { message: "{row.id} is listed twice" } }
    care = Care { allowance: row.allowance, years: row.years, rest_days: row.rest_days }
    objects[row.id] = Object {
      id: row.id,
      title: on_one_line(row.title),
      medium: on_one_line(row.medium),
      group: row.group,
      care,
    }
  })

  objects
}

// Returns the past displays and the commitments, by object.
pub fn read_showings(text: Str, objects: Map<Text, Object>) -> Map<Text, List<Booking>> {
  var recorded = Map<Text, List<Booking>>()
  each_row(showings_file, text, csv.column_names<BookingRow>(), reader => {
    booking = read_booking(reader, typed_cells, objects)
    recorded.get_or_insert(booking.object, []).push(booking)
  })

  recorded
}

// A request that couldn't be saved beside these decisions is a mistake.
pub fn read_requests(
  text: Str,
  objects: Map<Text, Object>,
  decisions: [Decision] = [],
) -> List<Request> {
  decided = Map.of(decisions, each => (unicode.fold_simple(each.request), each.request))
  var requests = List<Request>(), ids = Set<Text>()
  columns = csv.column_names<RequestRow>() + csv.column_names<BookingRow>()
  each_row(requests_file, text, columns, reader => {
    id = reader.decode<RequestRow>(typed_cells).id
    reserve_id(edit ids, id)
    if decided.get(unicode.fold_simple(id)) is some(other) and other != id {
      fail BadRow { message: "{id} differs only in its capitals from {other} in {decisions_file}" }
    }

    requests.push(Request { id, asked: read_booking(reader, typed_cells, objects) })
  })

  requests
}

fn required_decision_columns() -> List<Text> {
  csv.column_names<DecisionRow>() + csv.column_names<BookingRow>()
}

fn decision_columns() -> List<Text> {
  required_decision_columns() + csv.column_names<AskedRow>() + csv.column_names<TurnRow>()
}

pub fn read_decisions(text: Str, objects: Map<Text, Object>) -> List<Decision> {
  claim if succeeds { ledger.is_one_per_request(result) }

  var decisions = List<Decision>()
  by_request = read_saved_rows(text, objects)
  for request, rows in by_request {
    invariant ledger.is_one_per_request(decisions)
    invariant every each in decisions { not _rest.has(each.request) }

    decisions.push(join_rows(request, rows.sorted_by(row => row.place.turn else 0)))
  }

  decisions
}

// Returns the rows of each request. A spreadsheet may have sorted a rotation's apart.
fn read_saved_rows(text: Str, objects: Map<Text, Object>) -> Map<Text, List<SavedRow>> {
  var by_request = Map<Text, List<SavedRow>>(), ids = Set<Text>()
  columns = decision_columns()
  each_row(decisions_file, text, required_decision_columns(), reader => {
    for at, name in reader.names {
      if not columns.has(name) and not reader.row[at].is_blank() {
        fail BadRow {
          message: "column {at + 1} isn't this program's, and would be lost at the next save",
        }
      }
    }

    made = reader.decode<DecisionRow>(saved_cells)
    is_another_turn = made.outcome is :rotation and by_request.has(made.request)
    if not is_another_turn { reserve_id(edit ids, made.request) }
    row = SavedRow {
      line: reader.line,
      made,
      decided_on: read_day("decided_on", made.decided_on),
      booking: read_booking(reader, saved_cells, objects),
      asked: read_asked(reader),
      place: if is_blank(reader, csv.column_names<TurnRow>()) {
        TurnRow {}
      } else {
        reader.decode<TurnRow>(saved_cells)
      },
    }

    by_request.get_or_insert(row.made.request, []).push(row)
  })

  by_request
}

// `rows` are in the order of their turns.
fn join_rows(request: Str, rows: [SavedRow]) -> Decision {
  claim if succeeds { result.request == request }

  first = rows[0]
  bookings = rows.map(row => row.booking)
  is_plain = rows.size == 1 and first.made.outcome is not :rotation and first.place == TurnRow {}
  if not is_plain and rotation_flaw(rows, bookings) is some(flaw) {
    fail mistake_at(decisions_file, first.line, "{request}'s rotation {flaw}")
  }

  Decision {
    request,
    outcome: first.made.outcome,
    decided_on: first.decided_on,
    bookings,
    asked: first.asked,
  }
}

fn rotation_flaw(rows: [SavedRow], turns: [Booking]) -> Text? {
  for at, row in rows {
    if row.place.turns is some(count) and count > rows.size {
      return "has only {rows.size} of its {count} turns"
    }

    if row.place != TurnRow { turn: at + 1, turns: rows.size } {
      return "doesn't have each of its turns once"
    }

    if row.made.outcome is not :rotation or row.made != rows[0].made or row.asked != rows[0].asked {
      return "has rows that aren't of one decision"
    }
  }

  for at in 1..turns.size {
    days_between = turns[at].showing.first - turns[at - 1].showing.last - 1
    if days_between > 0 { return "has a gap between turns {at} and {at + 1}" }
    if days_between < 0 { return "has an overlap between turns {at} and {at + 1}" }
  }

  if rotation.is_rotation(turns) { return none }
  "needs two to four objects on the same terms, for a week or more each, and for whole weeks before the last"
}

pub fn write_decisions(decisions: [Decision]) -> Text {
  var writer = csv.Writer.for_people(',')
  writer.write_row(decision_columns())
  for decision in decisions {
    made: List<Text> = [decision.request, decision.outcome.name, "{days.date(decision.decided_on)}"]
    asked: List<Text> = decision.asked.map(booking => booking_cells(booking))
      else List.filled(csv.column_names<AskedRow>().size, "")
    for at, booking in decision.bookings {
      place: List<Text> = if decision.outcome is :rotation {
        ["{at + 1}", "{decision.bookings.size}"]
      } else {
        ["", ""]
      }

      writer.write_row((copy made) + booking_cells(booking) + (copy asked) + place)
    }
  }

  // Without this mark, Excel gets accented letters wrong.
  "\u{feff}{writer.take_text()}"
}

fn booking_cells(booking: Booking) -> List<Text> {
  terms = booking.showing
  [
    booking.object,
    booking.venue,
    "{days.date(terms.first)}",
    "{days.date(terms.last)}",
    "{terms.lux}",
    "{terms.hours}",
    "{terms.travel_days}",
  ]
}

// The longest name that the usual disks allow.
const max_name_bytes = 255

// A request's id names its file of conditions, and some disks can't tell capitals from small
// letters.
fn reserve_id(edit ids: Set<Text>, id: Str) {
  if conditions.file_name(id).size > max_name_bytes {
    fail BadRow { message: "{id} is too long for an id, which has to name a file" }
  }

  key = unicode.fold_simple(id)
  if ids.has(key) { fail BadRow { message: "{id} is listed twice" } }
  ids.add(key)
}

// A row with a mistyped object isn't skipped, since its light would then go uncounted.
fn read_booking(
  reader: csv.Reader,
  cells: csv.RecordOptions,
  objects: Map<Text, Object>,
) -> Booking {
  row = reader.decode<BookingRow>(cells)
  if not objects.has(row.object) {
    fail BadRow { message: "{row.object} isn't in {objects_file}" }
  }

  row.booking()
}

// Whether the row has nothing in these columns, which the file may lack.
fn is_blank(reader: csv.Reader, columns: [Text]) -> Bool {
  columns.all(name => (reader.get(name) else "").is_blank())
}

// This holds no light, so its object may have left the collection since.
fn read_asked(reader: csv.Reader) -> Booking? {
  if is_blank(reader, csv.column_names<AskedRow>()) { return none }

  row = reader.decode<AskedRow>(saved_cells)
  cells = BookingRow {
    object: row.asked_object,
    venue: row.asked_venue,
    opens: row.asked_opens,
    closes: row.asked_closes,
    lux: row.asked_lux,
    hours: row.asked_hours,
    travel_days: row.asked_travel_days,
  }

  cells.booking(prefix: "asked_")
}

// `prefix` is what the names of its columns begin with in the file.
fn BookingRow.booking(self, prefix: Str = "") -> Booking {
  first = read_day("{prefix}opens", @opens)
  last = read_day("{prefix}closes", @closes)
  if last < first { fail BadRow { message: "it closes before it opens" } }

  showing = Showing { first, last, lux: @lux, hours: @hours, travel_days: @travel_days }
  Booking { object: @object, venue: on_one_line(@venue), showing }
}

fn read_day(column: Str, date: Date) -> Day {
  days.of_date(date) else fail BadRow { message: "{column} must be in the years 1800 to 2999" }
}
