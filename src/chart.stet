// The exposure history, with a proposed showing laid over it.
//
// A bar is the light in the period that ends on that date, so it climbs during a showing and falls
// a whole period later. The gap between a bar and the allowance is the light that's left.
import time
import extra/tui { Frame, Style }
import ./budget { Budget }
import ./collection { DarkDays }
import ./days { AnyDay, Day, period_end }
import ./palette
import ./showing { Showing }

// The days that a chart covers, shared among its columns.
data Axis { first: Day, last: AnyDay, columns: Size } where first <= last and columns > 0

fn Axis.column(self, day: Int) -> Int { ((day - @first) * @columns).floor_div(@last - @first + 1) }

// It takes in every period that the showing gives light to, and goes on to those that it would if
// it closed on `latest_close`, so that trying a later start doesn't move the chart.
fn axis_for(budget: Budget, proposal: Showing, latest_close: Day, columns: Size) -> Axis {
  margin = 40 * budget.care.years
  first = min(budget.today, proposal.first) - days.longest_period(budget.care.years) - margin
  last = period_end(max(latest_close, proposal.last), budget.care.years) + margin
  Axis { first: max(first, days.first_day), last, columns }
}

// The most light in any period that ends in one column: from the history alone, and in all among
// those periods that the proposal adds to. Taking the most means that no excess is too brief to
// see.
data Bar { booked: Int = 0, proposed: Int = 0 }

fn bars(budget: Budget, proposal: Showing, axis: Axis) -> List<Bar> {
  var by_column = List.filled(axis.columns, Bar {})
  for first in axis.first - days.longest_period(budget.care.years)..=days.last_day {
    last = period_end(first, budget.care.years)
    if last > axis.last { break }
    if last < axis.first { continue }

    edit bar = by_column[axis.column(last)]
    used = budget.history.between(first, last)
    added = proposal.light_between(first, last)
    bar.booked = max(bar.booked, used)
    if added > 0 { bar.proposed = max(bar.proposed, used + added) }
  }

  by_column
}

// The rows below the bars are for the showings and the years.
const rows_below = 2

// A chart needs three rows of bars to be read with ease, though it's drawn with two.
pub const wanted_rows = 3 + rows_below

fn scale_width(budget: Budget) -> Int { budget.care.allowance.with_commas().size + 1 }

pub fn has_room(budget: Budget, columns: Size, rows: Int) -> Bool {
  rows >= 2 + rows_below and columns > scale_width(budget)
}

pub fn draw(edit frame: Frame, budget: Budget, proposal: Showing, latest_close: Day) {
  if not has_room(budget, frame.columns, frame.rows) { return }
  allowance = budget.care.allowance.with_commas()
  left = scale_width(budget)
  rows = frame.rows - rows_below
  axis = axis_for(budget, proposal, latest_close, frame.columns - left)
  scale = Scale { rows, allowed_rows: rows * 5 / 6, allowance: budget.care.allowance }

  var plot = Frame.new((axis.columns, frame.rows))
  for column, bar in bars(budget, proposal, axis) { draw_bar(edit plot, column, bar, scale) }
  draw_showings(edit plot, rows, budget, proposal, axis)
  draw_years(edit plot, rows + 1, budget.today, axis)
  frame.put_frame(left, 0, plot)
  frame.put(0, rows - scale.allowed_rows - 1, allowance, palette.plain)
  frame.put(left - 2, rows - 1, "0", palette.muted)
}

// The allowance falls exactly between two rows, so whatever is over it is in a row of its own.
data Scale { rows: Int, allowed_rows: Int, allowance: Int } where 0 < allowed_rows < rows

// The height in eighths of a row. It's rounded up, so that any light shows and so does any excess.
fn Scale.height(self, light: Int) -> Int {
  claim if light >= 0 { (result > 8 * @allowed_rows) == (light > @allowance) }
  require @allowance >= 0

  if @allowance == 0 {
    return if light > 0 { 8 * @rows + 1 } else { 0 }
  }

  (light * 8 * @allowed_rows).ceil_div(@allowance)
}

// What an empty cell shows: the light that's left, the allowance, or nothing.
fn Scale.backdrop(self, level: Int) -> Str {
  if level < @allowed_rows { "·" } else if level == @allowed_rows { "_" } else { " " }
}

const blocks: [Str; 9] = [" ", "▁", "▂", "▃", "▄", "▅", "▆", "▇", "█"]

fn draw_bar(edit plot: Frame, column: Size, bar: Bar, scale: Scale) {
  booked_height = scale.height(bar.booked)
  height = max(booked_height, scale.height(bar.proposed))
  for level in 0..scale.rows {
    booked = (booked_height - 8 * level).clamp(0, 8)
    filled = (height - 8 * level).clamp(0, 8)
    is_over = level >= scale.allowed_rows and scale.height(bar.proposed) > 8 * level
    top = if is_over {
      palette.bad
    } else if filled > booked {
      palette.proposed
    } else {
      palette.booked
    }

    (mark, style) = if filled == 0 {
      (scale.backdrop(level), palette.muted)
    } else if level == scale.rows - 1 and height > 8 * scale.rows {
      ("▲", top)
    } else if filled == 8 and 0 < booked < 8 {
      (blocks[booked], Style { ..palette.booked, background: top.color })
    } else {
      (blocks[filled], top)
    }

    plot.put(column, scale.rows - 1 - level, mark, style)
  }
}

// Travel and rest go down first, so that they never hide a display in the same column.
fn draw_showings(edit plot: Frame, row: Int, budget: Budget, proposal: Showing, axis: Axis) {
  others = budget.history.showings
  rest_days = budget.care.rest_days
  for other in others {
    draw_run(edit plot, row, axis.away(other, rest_days), "─", palette.booked)
  }

  draw_run(edit plot, row, axis.away(proposal, rest_days), "═", palette.proposed)
  for other in others {
    draw_run(edit plot, row, axis.lit(other), "■", palette.booked)
  }

  draw_run(edit plot, row, axis.lit(proposal), "◆", palette.proposed)
}

// These give the first and the last column, which may be off the chart.
fn Axis.lit(self, showing: Showing) -> (Int, Int) {
  (@column(showing.first), @column(showing.last))
}

fn Axis.away(self, showing: Showing, rest_days: DarkDays) -> (Int, Int) {
  (@column(showing.leaves()), @column(showing.rests_until(rest_days)))
}

fn draw_run(edit plot: Frame, row: Int, columns: (Int, Int), mark: Str, style: Style) {
  (first, last) = columns
  for column in max(first, 0)..=min(last, plot.columns - 1) { plot.put(column, row, mark, style) }
}

fn draw_years(edit plot: Frame, row: Int, today: Day, axis: Axis) {
  now = axis.column(today)
  now_label = "↑now"
  now_end = now + now_label.char_count()
  plot.put(now, row, now_label, palette.strong)

  // Years are labeled at even steps, each with five columns for its digits and a gap.
  step = (5 * (axis.last - axis.first + 1)).ceil_div(365 * axis.columns)
  for year in days.date(axis.first).year + 1..=days.date(axis.last).year {
    column = axis.column(time.Date { year, month: 1, day: 1 }.day_number())
    end = column + 4
    is_clear = end <= axis.columns and (end < now or column > now_end)
    if year % step == 0 and is_clear { plot.put(column, row, "{year}", palette.muted) }
  }
}
