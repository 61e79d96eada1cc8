// The conditions that go to the borrower with an approval or an offer.
import unicode
import ./collection { Object }
import ./days
import ./ledger { Decision }

pub fn text(decision: Decision, object: Object) -> Text {
  require decision.is_held() and decision.booking.object == object.id

  terms = decision.booking.showing
  var rows: List<List<Text>> = [
    ["Request", "{decision.request}, {decision.outcome.name} on {days.text(decision.decided_on)}"],
    ["Venue", decision.booking.venue],
    ["Object", object.name()],
  ]
  if not object.medium.is_empty() { rows.push(["", object.medium]) }
  if decision.outcome is :offered { rows.push(["", "In place of the object that was asked for"]) }
  rows.push([])

  if terms.travel_days > 0 {
    rows.push(["Travels out", days.span_text(terms.leaves(), terms.first - 1)])
  }

  length = terms.day_count().with_noun("day", "days")
  rows.push(["On display", "{days.span_text(terms.first, terms.last)} ({length})"])
  if terms.travel_days > 0 {
    rows.push(["Travels back", days.span_text(terms.last + 1, terms.is_back())])
  }

  if object.care.rest_days > 0 {
    rows.push([
      "Rests",
      days.span_text(terms.is_back() + 1, terms.rests_until(object.care.rest_days)),
    ])
  }

  rows.append([
    [],
    ["Brightness", "At most {terms.lux.with_commas()} lux on the object"],
    ["Hours a day", "At most {terms.hours}"],
    ["Light in all", "At most {terms.light().with_commas()} lux-hours"],
    ["Allowance", object.care.allowance_text()],
  ])

  """
    CONDITIONS OF DISPLAY

    {unicode.format_table(rows, [])}
    The object is to be kept dark at all other times, including on days that
    have no hours above, and while it travels and rests. Other dates, more
    hours or brighter light need a new approval.

    """
}
