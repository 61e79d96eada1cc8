// The conditions that go to the borrower with an approval, an offer or a rotation.
import unicode
import ./booking { Booking }
import ./collection { Object }
import ./days
import ./decision { Decision }
import ./rotation
import ./showing { Showing }

const title = "CONDITIONS OF DISPLAY"
const request_label = "Request"

// The rows that say what the borrower is promised. Curators have files with these labels, which are
// read back.
pub table Term | label: Str {
  whole_run    | "Whole run"
  changeover   | "Changeover"
  object       | "Object"
  turn         | "Turn"
  travels_out  | "Travels out"
  on_display   | "On display"
  travels_back | "Travels back"
  brightness   | "Brightness"
  hours        | "Hours a day"
}

pub fn file_name(request: Str) -> Text { "{request.percent_encode()}.txt" }

pub fn path(folder: Path, request: Str) -> Path { "{folder}/conditions/{file_name(request)}" }

// Returns the request whose conditions would have this name.
pub fn request_named_by(name: Str) -> Text? {
  request = try name.trim_suffix(".txt").percent_decode()?.utf8_lossy()
  if file_name(request) == name { request } else { none }
}

// `objects` has the object of each booking.
pub fn text(decision: Decision, objects: [Object]) -> Text {
  require decision.is_held()
    and decision.bookings.map(each => each.object) == objects.map(each => each.id)

  var rows: Rows = [
    [request_label, "{decision.request}, {decision.verb()} on {days.text(decision.decided_on)}"],
    ["Venue", decision.bookings[0].venue],
  ]
  if decision.outcome is :rotation {
    rows.append(rotation_rows(decision.bookings, objects))
  } else {
    rows.append(object_rows(Term.object.label, objects[0]))
    if decision.outcome is :offered { rows.push(["", "In place of the object that was asked for"]) }
    rows.append(showing_rows(decision.bookings[0].showing, objects[0]))
  }

  subject = if decision.outcome is :rotation { "Each" } else { "The" }
  """
    {title}

    {unicode.format_table(rows, [])}
    {subject} object is to be kept dark at all other times, including on days that
    have no hours above, and while it travels and rests. Other dates, more
    hours or brighter light need a new approval.

    """
}

type Rows = List<List<Text>>

fn rotation_rows(turns: [Booking], objects: [Object]) -> Rows {
  var rows: Rows = [[Term.whole_run.label, display_text(rotation.run_of(turns))]]
  for at in 1..turns.size {
    opens = days.text(turns[at].showing.first)
    rows.push([Term.changeover.label, "{opens}, from {turns[at - 1].object} to {turns[at].object}"])
  }

  for at, turn in turns {
    rows.push([])
    rows.append(
      object_rows("{Term.turn.label} {at + 1}", objects[at])
        + showing_rows(turn.showing, objects[at])
    )
  }

  rows
}

fn object_rows(label: Str, object: Object) -> Rows {
  var rows: Rows = [[label, object.name()]]
  if not object.medium.is_empty() { rows.push(["", object.medium]) }
  rows
}

fn showing_rows(terms: Showing, object: Object) -> Rows {
  var rows: Rows = [[]]
  if terms.travel_days > 0 {
    rows.push([Term.travels_out.label, days.span_text(terms.leaves(), terms.first - 1)])
  }

  rows.push([Term.on_display.label, display_text(terms)])
  if terms.travel_days > 0 {
    rows.push([Term.travels_back.label, days.span_text(terms.last + 1, terms.is_back())])
  }

  if object.care.rest_days > 0 {
    rows.push([
      "Rests",
      days.span_text(terms.is_back() + 1, terms.rests_until(object.care.rest_days)),
    ])
  }

  rows.append([
    [],
    [Term.brightness.label, "At most {terms.lux.with_commas()} lux on the object"],
    [Term.hours.label, "At most {terms.hours}"],
    ["Light in all", "At most {terms.light().with_commas()} lux-hours"],
    ["Allowance", object.care.allowance_text()],
  ])
  rows
}

fn display_text(terms: Showing) -> Text {
  "{days.span_text(terms.first, terms.last)} ({terms.day_count().with_noun("day", "days")})"
}

// A table replaces some characters.
pub fn as_printed(cell: Str) -> Text { unicode.format_table([[cell]], []).trim() }

// Whether `text` wrote this for the request. An editor may have added lines or a byte-order mark,
// or changed the ends of lines.
pub fn are_for(written: Str, request: Str) -> Bool {
  cell = as_printed("{request},")
  lines = written.trim_prefix("\u{feff}").lines()
  lines.has(title)
    and lines.any(line => line.strip_prefix(request_label)?.trim_start().starts_with(cell) == true)
}
