// Pages of text that are only shown on the screen.
import unicode
import ./booking { Booking }
import ./collection { Care }
import ./days

pub const help = """
  ↑ ↓   choose a request

  s     try the longest showing that fits (shorter)
  d     try the brightest lighting that fits (dimmer)
  l     try the earliest start that fits and has as many open days (later)
  ← →   open a week sooner or later
  [ ]   close a week sooner or later
  - +   dim or brighten, in steps of 5 lux
  r     try a related object
  o     propose a rotation, in which related objects take turns
  esc   go back

  a     approve the showing marked ▶, or offer it if the object is another
  x     decline the request
  u     undo a decision
  e     give a held showing the closing date that's now in its request

  h     the object's history     v  the conditions     c  the calendar
  R     reload the files         q  quit

  In a rotation:
  1-4   choose a turn, for the chart and the history
  [ ]   close it a week sooner or later, and move the next turn's opening
  r     put in a related object, or trade places with one that has a turn
  a     approve all of the turns

  Each bar of the chart is the light in the rolling period that ends on that
  date, and the dots above it are the light that's left. The row below the
  bars has the showings, each with a line for its travel and rest.
  """

// Every other showing of the object, in order, including those that are too old for the chart.
pub fn history(care: Care, others: [Booking]) -> Text {
  heading = "{care.allowance_text()}, and {care.rest_days.with_noun("day", "days")} of rest after a showing\n\n"
  if others.is_empty() { return heading + "It has no other showings.\n" }

  var rows: List<List<Text>> = [["Opens", "Closes", "Lux", "Lux-hours", "Venue and hours"]]
  for booking in others.sorted_by(each => each.showing.first) {
    showing = booking.showing
    rows.push([
      days.text(showing.first),
      days.text(showing.last),
      showing.lux.with_commas(),
      showing.light().with_commas(),
      "{booking.venue} ({showing.hours})",
    ])
  }

  heading + unicode.format_table(rows, [:right, :right, :right, :right])
}
