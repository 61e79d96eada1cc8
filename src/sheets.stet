// The three CSV files that a curator keeps in a spreadsheet.
import csv
import unicode
import ./booking { Booking, Request }
import ./collection { Allowance, Care, DarkDays, Id, Object }
import ./csv_rows {
  BadRow, BookingRow, decisions_file, each_row, mistake_at, objects_file, on_one_line, read_booking,
  requests_file, reserve_id, showings_file,
}
import ./days { Years }
import ./decision { Decision }
import ./ledger

data ObjectRow is csv.Csv {
  id: Id,
  title: Text,
  medium: Text,
  group: Text,
  allowance: Allowance,
  years: Years,
  rest_days: DarkDays,
}

data RequestRow is csv.Csv { id: Id }

const typed_cells = csv.RecordOptions { trim_cells: true }

pub fn read_objects(text: Str) -> Map<Text, Object> {
  claim if succeeds { ledger.is_keyed_by_id(result) }

  var objects = Map<Text, Object>()
  each_typed_row(objects_file, text, csv.column_names<ObjectRow>(), reader => {
    row = reader.decode<ObjectRow>(typed_cells)
    if objects.has(row.id) { fail BadRow { message: "{row.id} is listed twice" } }
    care = Care { allowance: row.allowance, years: row.years, rest_days: row.rest_days }
    objects[row.id] = Object {
      id: row.id,
      title: on_one_line(row.title),
      medium: on_one_line(row.medium),
      group: row.group,
      care,
    }
  })

  objects
}

// Returns the past displays and the commitments, by object.
pub fn read_showings(text: Str, objects: Map<Text, Object>) -> Map<Text, List<Booking>> {
  var recorded = Map<Text, List<Booking>>()
  each_typed_row(showings_file, text, csv.column_names<BookingRow>(), reader => {
    booking = read_booking(reader, typed_cells, objects)
    recorded.get_or_insert(booking.object, []).push(booking)
  })

  recorded
}

// A request that couldn't be saved beside these decisions is a mistake.
pub fn read_requests(
  text: Str,
  objects: Map<Text, Object>,
  decisions: [Decision] = [],
) -> List<Request> {
  decided = Map.of(decisions, each => (unicode.fold_simple(each.request), each.request))
  var requests = List<Request>(), ids = Set<Text>()
  columns = csv.column_names<RequestRow>() + csv.column_names<BookingRow>()
  each_typed_row(requests_file, text, columns, reader => {
    id = reader.decode<RequestRow>(typed_cells).id
    reserve_id(edit ids, id)
    if decided.get(unicode.fold_simple(id)) is some(other) and other != id {
      fail BadRow { message: "{id} differs only in its capitals from {other} in {decisions_file}" }
    }

    requests.push(Request { id, asked: read_booking(reader, typed_cells, objects) })
  })

  requests
}

// A file that's typed by hand may have ditto marks, which would hide rows.
fn each_typed_row(
  file: Str,
  text: Str,
  columns: [Text],
  visit: fn(csv.Reader) fails BadRow | csv.RecordError,
) {
  if line_of_stray_quote(text) is some(line) { fail mistake_at(file, line, stray_quote_message) }
  each_row(file, text, columns, visit)
}

const stray_quote_message =
  "a quote mark (\") joins this row to the next. If it's a ditto mark, write the words in full"

// Two ditto marks read as one quoted cell, which hides the rows between them. That cell begins with
// whatever ended the first mark's own. Returns the line on which the first such row begins.
fn line_of_stray_quote(text: Str) -> Int? {
  if not text.has('"') { return none }

  // This reader takes rows of any length, since the marks may be in different columns.
  unspaced = text.replace(" ", "").replace("\t", "")
  var reader = csv.reader(unspaced, ',')

  // Any other mistake is reported when the rows are read.
  while (reader.next() catch _ { false }) {
    if reader.row.any(
      cell => cell.get(0) is some(',' | '\r' | '\n') and (cell.has('\r') or cell.has('\n'))
    ) {
      return reader.line
    }
  }

  none
}
