// The conditions that go to the borrower with an approval or an offer.
import unicode
import ./collection { Object }
import ./days
import ./ledger { Decision }

const title = "CONDITIONS OF DISPLAY"
const request_label = "Request"

pub fn file_name(request: Str) -> Text { "{request.percent_encode()}.txt" }

// Returns the request whose conditions would have this name.
pub fn request_named_by(name: Str) -> Text? {
  request = try name.trim_suffix(".txt").percent_decode()?.utf8_lossy()
  if file_name(request) == name { request } else { none }
}

pub fn text(decision: Decision, object: Object) -> Text {
  require decision.is_held() and decision.bookings[0].object == object.id

  terms = decision.bookings[0].showing
  var rows: List<List<Text>> = [
    [
      request_label,
      "{decision.request}, {decision.outcome.name} on {days.text(decision.decided_on)}",
    ],
    ["Venue", decision.bookings[0].venue],
    ["Object", object.name()],
  ]
  if not object.medium.is_empty() { rows.push(["", object.medium]) }
  if decision.outcome is :offered { rows.push(["", "In place of the object that was asked for"]) }
  rows.push([])

  if terms.travel_days > 0 {
    rows.push(["Travels out", days.span_text(terms.leaves(), terms.first - 1)])
  }

  length = terms.day_count().with_noun("day", "days")
  rows.push(["On display", "{days.span_text(terms.first, terms.last)} ({length})"])
  if terms.travel_days > 0 {
    rows.push(["Travels back", days.span_text(terms.last + 1, terms.is_back())])
  }

  if object.care.rest_days > 0 {
    rows.push([
      "Rests",
      days.span_text(terms.is_back() + 1, terms.rests_until(object.care.rest_days)),
    ])
  }

  rows.append([
    [],
    ["Brightness", "At most {terms.lux.with_commas()} lux on the object"],
    ["Hours a day", "At most {terms.hours}"],
    ["Light in all", "At most {terms.light().with_commas()} lux-hours"],
    ["Allowance", object.care.allowance_text()],
  ])

  """
    {title}

    {unicode.format_table(rows, [])}
    The object is to be kept dark at all other times, including on days that
    have no hours above, and while it travels and rests. Other dates, more
    hours or brighter light need a new approval.

    """
}

// Whether `text` wrote this for the request. An editor may have added lines or a byte-order mark,
// or changed the ends of lines.
pub fn are_for(written: Str, request: Str) -> Bool {
  // A table replaces some characters, so the id goes through one here too.
  cell = unicode.format_table([["{request},"]], []).trim()
  lines = written.trim_prefix("\u{feff}").lines()
  lines.has(title)
    and lines.any(line => line.strip_prefix(request_label)?.trim_start().starts_with(cell) == true)
}
